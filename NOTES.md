# Notes

## Open questions
SPEC.md leaves these open. Each has the answer that the program gives today.

- **Where do the limits come from?** The operator gives them, since a quota can't be read in the same way on every file system. A limit is lowered if the disk itself has less room.
- **When is a volume relieved?** When its bytes and its files are both at or below a target, which is 90% of each limit unless the operator picks another.
- **What's a byte?** A regular file counts once for its length, however many names it has. Blocks, holes and compression aren't counted, so a limit that stands for a block quota needs some margin.
- **How is a running job known?** The operator lists the jobs' folders, in a file or by a program. Nothing can stop a job from starting just after the last look at that list, and a writer on another machine can't be seen, so a site that needs certainty should also hold its queue.
- **What about others who write to a receiver?** Its room is checked as each step begins. What they add while the step is copying isn't seen until a later one, so between them they can leave it over a limit, and the run can still exit with 0. The alternative is to count the whole receiver again before each switch, and undo the step.
- **What about a hard link that's made during a switch?** Nothing can stop one from being made just after the last look. It shares the original and not the copy, so the originals are kept and reported, and the run stops.
- **What about a bind mount of a folder?** A job is recognized by any path to its volume, but not by a mount of just its project somewhere else. And a bind mount of the same disk inside a project isn't seen as a mount point, so what's in it would be copied along. List such projects by name. The alternative is to compare mount IDs, which needs Linux 5.8.
- **May a move change who can reach a project?** It can. The permissions of a volume's own folder don't go along, and nor do NFSv4 ACLs, so a project that relied on either may be open to more people afterward, with no warning. The alternative is to hold such projects.
- **Where does `..` lead from a project that has moved?** To its new volume, even by the old path, so a script's `../other` no longer finds its old neighbor. Only the project's own symbolic links are mended.
- **May a symbolic link's names be separated?** No. If it has several, as after `cp -al`, and no one copy would lead to the right place from all of them, its group stays put. The alternative is to give each name a link of its own.

## Rules that always hold
1. No step pushes a receiving volume over its byte limit or its file limit.
2. Projects that share stored files move together, and still share them afterward.
3. A project with a running job stays put, along with everything tied to it.
4. Nobody loses a file. An original is only removed once its copy has been verified, and only if it hasn't changed since.
5. The old path still leads to the project. If a move is interrupted, the next run finishes it or undoes it.
6. A finished plan leaves no volume more crowded than it was.
7. A preview changes nothing.

## Other rules
### Counting
- A project is a folder at the top of a volume, apart from hidden ones and lost+found. Everything else on the volume counts toward its use, and stays.
- Each stored file, folder and symbolic link takes one file slot, including the link that a move leaves behind.
- Other disks that are mounted inside a volume aren't counted. Volumes can't overlap.
- A folder that can't be read stops the run, since the count would be too low.

### Planning
- A plan first leaves as little crowding as it can, as shares of the limits, and then copies as little as it can. Each file weighs as much as 64 KiB of copying.
- If no plan relieves everything, the one that relieves the most is offered.
- A step may take its receiver above the target if later steps bring it back. If a run stops between them, it stays there until the next run.
- A group moves at most once in a plan.
- Each step also has to fit the free space on its receiver's disk, with 4 KiB to spare for each file. What earlier steps free there is reckoned in the same way, so a later step may find less, and be refused.
- A move's record needs one more file slot on the receiver, and a hundred bytes or so for each project. The preview's peaks include that.
- A group also stays put if it has a hard link outside its volume's projects, a mount point, a pipe, a socket or a device.

### Jobs
- A job program that's on one of the volumes, or reached through a link or a folder that is, is refused, since a user could have changed it.
- A job's path holds every project that it passes through, with links followed, even if its end is missing. A name holds that project on every volume, and whatever a link of that name leads to.
- A project that has had a job stays put for the rest of the run. A list from a pipe can only be read once, so it doesn't show jobs that start later.
- A name that's on no volume gets a warning. A relative path, a path that can't be examined, a list that can't be read, or a job program that fails or takes over five minutes stops the run.

### Moving
- A step is refused if the receiver's disk hasn't room for it with 4 KiB to spare for each file, or if a file is known to be open for writing, or if a project changes while it's copied.
- A step waits up to two seconds before verifying files that have only just changed, since a second write in the same tick of the disk's clock would go unnoticed. That relies on this machine's clock being less than a second ahead of the file server's.
- A project whose name is taken on the receiver gets a number there, as in `ocean.2`, and is shortened if that would make it too long. The link at its old path is absolute, and belongs to whoever ran the move.
- A relative symbolic link that climbs out of its project becomes an absolute one to the same place, going by where the project's other links lead at the time. Other links are copied as they are.
- A copy keeps `user.` attributes, POSIX ACLs and capabilities. It doesn't keep NFSv4 ACLs, SELinux labels, striping, project IDs or access times. Long runs of zeros become holes.
- If the originals have changed after the switch, or still have a writer, or have gained a hard link elsewhere, they're kept as `.rebalance-…-old-N` for the operator to compare and remove, and every run mentions them. So are those that differ from their copies after a crash.
- If the source has no file slot for a link, the originals are removed first, and the old paths lead nowhere until they're gone.
- Only one `--apply` at a time can use a volume, and it's refused on a disk that has no `flock`. A preview is refused while a move is unfinished.
