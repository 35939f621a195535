# rebalance

Relieves crowded volumes by moving project folders between them. It weighs both bytes and file counts, keeps hard-linked projects together, and leaves a symbolic link at each old path.

Build it with `stet release -o out/rebalance`, and put that folder on your PATH. Run it as root, or as the owner of every project, and from one machine at a time.

## Try it
In an empty folder, make one volume that's short of space and one that's short of file slots:

    mkdir -p fast/climate fast/ocean fast/fusion bulk/genes
    head -c 30M /dev/urandom > fast/climate/grid
    ln fast/climate/grid fast/ocean/grid
    head -c 66M /dev/urandom > fast/fusion/state
    (cd bulk/genes && touch $(seq 96))
    echo fusion > running.txt

    rebalance --volume fast 100M 1000 --volume bulk 200M 100 --jobs running.txt

That only shows the plan:

    Now
    Volume     Bytes      Limit    Use  Files  Limit    Use  State
    fast    96.0 MiB  100.0 MiB  96.0%      5  1,000   0.5%  short of space
    bulk         0 B  200.0 MiB   0.0%     97    100  97.0%  short of file slots

    Staying put
    fast  fusion: fusion has a running job

    Moves
    Step  From  To       Bytes   Peak  Files   Peak  Projects
       1  bulk  fast       0 B  96.1%     97  10.3%  genes
       2  fast  bulk  30.0 MiB  15.1%      3   5.0%  climate + ocean

    Afterward
    Volume     Bytes      Limit    Use  Files  Limit    Use  State
    fast    66.0 MiB  100.0 MiB  66.0%    101  1,000  10.1%  ok
    bulk    30.0 MiB  200.0 MiB  15.0%      4    100   4.0%  ok

    2 moves to copy 30.0 MiB in 100 files. That leaves every volume at or below 90% of its limits.

Add `--apply` to make the moves. It shows the plan again and asks first, unless you add `--yes`.

## Options
| Option | Meaning |
|-|-|
| `--volume FOLDER BYTES FILES` | A folder whose subfolders are projects, and its two limits. Give at least two. K, M, G, T and P are powers of 1,024 for bytes, and of 1,000 for files |
| `--jobs FILE` | The running jobs. Each line is a project's name, or an absolute path that a job uses |
| `--jobs-program PROGRAM` | A program that prints such a list. At least one of these two options is required. Each can be repeated, as for two clusters, and every list counts |
| `--target PERCENT` | A volume is crowded above this share of either limit. The default is 90 |

The job lists are read again before each copy and before each switch, so a program is the safer choice for a long run. With Slurm, a script that runs `squeue -h -t R -o %Z` lists the jobs' working folders. To hold a project in place for any other reason, add its name to the list.

The exit code is 0 if the plan relieves every volume, and 3 if it doesn't or you decline it. It's 1 if something failed or a step was refused, and 2 for a wrong command line.

## How a move works
Each step checks the jobs, the hard links and the receiver's room again. It copies the projects under hidden names, and compares every byte with the originals. Then it sets the originals aside, puts links in their place, and removes them. The old paths lead nowhere for a moment during that switch.

If a step fails or is refused, it's undone, or completed if it had already switched, and the run stops. Run the command again for a new plan. After a crash, the next `--apply` first finishes or undoes the move, using a `.rebalance-…` record at the top of the receiving volume. Until then the old paths may be missing.

## What's proved
The proofs are about what the program asked and was told. They can't rule out a job, a write or a hard link that comes just after the last check for one.

**Jobs**
- Each time that the jobs are looked up, every list that you gave is read, and each of its lines is followed. No other program is run. Working out which projects a line holds is only tested, and so is refusing a program that's on a volume.

**Groups**
- Each project that the scan found is in exactly one group, with all that it was found to share a file with. A group's size counts each stored file once. The scan itself is only tested, and so is keeping untied projects apart.
- The planner gets each group once, with its own projects, volume and size. It's pinned just when one of its projects was found to have a job or something that can't be moved. The job lists are read after the scan.

**The plan**
- Each step fits both of its receiver's limits and its disk, counting the steps before it, and leaves the receiver within those limits. No group moves twice, no pinned group moves, and the finished plan leaves no volume more crowded than it was. The planner's answer is checked on every run, and it's that check which is proved. That it finds any moves is only tested, and so are reading the limits from the command line and laying out the preview.
- The moves that are made are those of the plan that was previewed, in its order. None begins unless all before it have finished.
- Without `--apply`, no file is changed, except by your own `--jobs-program`. Without `--yes`, no new move starts unless the question was confirmed. Reading the answer is only tested.

**A move**
- It only begins once a new reading of the job lists has no job in its projects, and a new listing of them has every name of each of their files. That listing and the move's record have to fit the receiver's limits and its disk, going by a new or recent count of that volume. Walking the folders, and the size of the record, are only tested.
- That listing is what's given to be copied, once. The copy only passes if it has the same names and sizes, its names share files just as the originals' do, and each file's contents were compared. The copying and the comparison of bytes, symbolic links, owners, modes, times and attributes are only tested.
- It only switches if, after that verification, the same projects were listed again with the same files, sizes and times, and another new reading of the job lists had no job in them.
- The originals are only marked for removal if the system then knows of no writer in them, and one more listing finds them unchanged, with no hard link elsewhere. After a crash, they're also verified again. They're only removed once the record has that mark, and a copy only if the record says that the move hadn't switched. Nothing else is removed but the record. That the record and the copy survive a crash is only tested, and so is where the links lead.

## What's only tested
- On 400 random sites, the whole program keeps to the limits at each step, keeps contents and hard links, and leaves held projects where they are. That's judged by a model that shares no code with it.
- On small sites, the plan leaves the least crowding and then copies the least, compared with trying every order of moves. On a large site the search is cut short, and a better plan may exist.
- Copies keep their contents, hard links, owners, modes, times and ACLs, including between two real file systems.
- In 400 projects of random symbolic links, each link that led somewhere leads there afterward. The verification can't show that, since it works out what a link should hold just as the copying does.
- A job holds its project by a second path to its volume. That was tried on a simulated disk, and not with a real bind mount.
- A simulated move survives a kill, a power loss or a failing disk. Other tests write to a file, make a hard link, start a job or measure the receiver at each of its file operations, or start a second run.
- A move waits for files that have only just changed, so that another write would show in their times.
- By hand, on local disks: 20,000 projects with 300,000 files were planned in a second, and their 878 moves took 70 s. Moving 3 GiB and a project of 500,000 files took 90 s and 210 MB of memory. It hasn't been run on Lustre, GPFS or NFS.
