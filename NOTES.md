# Notes

## Open questions
SPEC.md leaves these open. Each has the answer that the program gives today.

- **Where do the limits come from?** The operator gives them, since a quota can't be read in the same way on every file system.
- **When is a volume relieved?** When its bytes and its files are both at or below a target, which is 90% of each limit unless the operator picks another.
- **What's a byte?** A regular file counts for its length, however many names it has. Blocks, holes and compression aren't counted, so a limit that stands for a block quota needs some margin.
- **How is a running job known?** The operator lists the jobs' folders, in a file or by a program. Nothing can stop a job from starting just after the last look at that list.

## Rules that always hold
1. No step pushes a receiving volume over its byte limit or its file limit.
2. Projects that share stored files move together, and still share them afterward.
3. A project with a running job stays put, along with everything tied to it.
4. Nobody loses a file. An original is only removed once its copy has been verified, and only if it hasn't changed since.
5. The old path still leads to the project. If a move is interrupted, the next run finishes it or undoes it.
6. A finished plan leaves no volume more crowded than it was.
7. A preview changes nothing.
