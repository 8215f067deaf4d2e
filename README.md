# Caught at the Peak

`peak COMMAND` runs a command, and shows what its memory consisted of at its peak.
