# Reviews

## 2027-01-09, at 65a96b3
Two bugs. Neither loses data, and no run called a bad copy good.

### Bugs
**1. One touched file in the master's folder stalls every connection that needs it.**
- Input: the master's folder and the school's each have a file `big` of 16 GiB (`truncate -s 16G`). Start the server, and then `touch` its `big`. Overwrite 4 MiB of the school's, and repair with `--retries 2` through a relay that cuts each connection after 1,000,000 bytes.
- Right answer: the same repair as without the `touch`, give or take one reading of the file. No byte changed, NOTES.md says that a file that was only touched is still served, and README.md says that a download gets through any number of drops.
- What it did: each of the five connections stood silent for about 30 s before its first block. They began 31 s apart, against 2.6 s untouched, and the run took 213 s against 71 s. At that rate, downloading the file over the ticket's link, which drops every 10 MB, would spend 14 hours in silence.
- It can also fail the repair. With an 8 GiB file, one bad byte, `--retries 3` and a relay that drops a connection after 10 s of silence, the untouched master repaired the copy on the first connection. The touched one sent no block in four connections, and the exit code was 1.

**2. A crowded server that may open few files says that its master has changed, and isn't tried again.**
- Input: start the server under `ulimit -n 64`, on a folder of 100 files of 9,000 bytes. Start 150 repairs of empty folders at once, each with `--retries 6`.
- Right answer: each school is served, or is told that the server is busy and tries again. Nothing is wrong with the master, and the ticket has a busy server tried again.
- What it did: in each of seven runs, between 3 and 18 schools exited with 1 and `the server's own file has changed or can't be read`, with retries left. The server logged `can't use the master file: …: too many files are open`. Opening 100 silent connections also ended a download that was under way.
- This is minor: I couldn't get it with a limit of 128, 256 or 1,024, and up to 3,000 schools.

### For the owner to decide
README.md or NOTES.md names each of these gaps, wholly or in part. I tried them, and each could hurt a school.

1. **Should a retry keep the names that it has learned?** On a link that drops every 10 MB, an empty folder never got one of 200,000 files with 63-byte paths, since their list is 13 MB. It exited with 1 and advised running it again, which can't help. README.md says that a connection has to carry the names of the missing files, but it can be nearly all of the names. A complete, good copy of that library, with 60,000 files of the school's own beside it, took 12.8 MB to check, and failed on that link in the same way.
2. **Should a repair refuse to write to a file that has other names?** The school's own `mine` was a hard link to its `a`, which differed from the master's. The repair overwrote `mine`, and a third name outside the folder, and exited with 0. Rules 9 and 12 make no exception for that. And where `a` was good and `b` was a hard link to it, though the master's two differ, the repair spoiled `a` (rule 6). Each run then spoiled the other one, and told the school to test its disk. A tool that merges duplicate files leaves such links.
3. **Should replacing all of a copy need a flag?** `--file` named an unrelated file of 50,000 bytes, with a master of 100,000. It was overwritten with no warning, and was reported as repaired.
4. **Should the school's own files be read?** One of 8 GiB made the check of a 10 KB library take 16 s. That grows with whatever the school keeps there, on every run.

### What I tried that held
All of it was with the released programs.
- 1,500 random files and folders, with connections cut, reset or garbled in either direction, and some with another master between connections. Sizes were at the edges of blocks and messages, and names had newlines and bytes that aren't UTF-8. The bytes, the school's own files, the counts of files and the verdict were all right.
- The waits up to 60 s, odd values of `--retries`, signals during a wait, and a server that's stopped or killed and restarted during a download.
- A copy that's spoiled, cut, replaced or removed during a wait, and the school's own files coming and going during 300 repairs.
- Links, pipes and devices as the copy or the master, a master's file swapped for a pipe or a link, the master as its own copy, a copy inside the master, folders 1,500 deep, a limit on file size, and a closed or full standard error.
- The cost of damage from one block to all, in files of 2 to 65,536 blocks and in a folder of 200,000 files. Also 600 strangers with odd hellos and random answers.

I didn't try real bad sectors, power cuts, denied permissions, or a link of 8 kbit/s.
