# Notes

## Open questions
- **What is "the memory" of several processes?** The spec doesn't say. It's taken to be their resident memory (RSS), added up, because that's cheap to read and is what the kernel's high-water mark counts. A page that two processes share then counts twice, so the report also gives the total that counts it once (PSS).
- **Which high-water mark?** The kernel keeps one for each process, and none for a command without a control group. The largest of them is used, and they're never added. So with several processes, what's reported as missed is the least that was missed.

## Rules that must always hold
1. My command is never paused more often than I allowed.
2. Every pause ends in a resume, and a process that somebody else stopped stays stopped.
3. Each column of the report is one moment. Peaks from different moments are never added and presented as one.
4. The moment shown as the highest is the highest that was captured.
5. If the kernel's high-water mark beats the capture, I'm told by how much.
6. My command gets its own arguments, input and output, and I get its exit status.
