# Reviews

## 2027-01-09, at 65a96b3
Two bugs. Neither loses data, and no run called a bad copy good.

### Bugs
**1. One touched file in the master's folder stalls every connection that needs it.**
- Input: the master's folder and the school's each have a file `big` of 16 GiB (`truncate -s 16G`). Start the server, and then `touch` its `big`. Overwrite 4 MiB of the school's, and repair with `--retries 2` through a relay that cuts each connection after 1,000,000 bytes.
- Right answer: the same repair as without the `touch`, give or take one reading of the file. No byte changed, NOTES.md says that a file that was only touched is still served, and README.md says that a download gets through any number of drops.
- What it did: each of the five connections stood silent for about 30 s before its first block. They began 31 s apart, against 2.6 s untouched, and the run took 213 s against 71 s. At that rate, downloading the file over the ticket's link, which drops every 10 MB, would spend 14 hours in silence.
- It can also fail the repair. With an 8 GiB file, one bad byte, `--retries 3` and a relay that drops a connection after 10 s of silence, the untouched master repaired the copy on the first connection. The touched one sent no block in four connections, and the exit code was 1.

**2. A crowded server that may open few files says that its master has changed, and isn't tried again.**
- Input: start the server under `ulimit -n 64`, on a folder of 100 files of 9,000 bytes. Start 150 repairs of empty folders at once, each with `--retries 6`.
- Right answer: each school is served, or is told that the server is busy and tries again. Nothing is wrong with the master, and the ticket has a busy server tried again.
- What it did: in each of seven runs, between 3 and 18 schools exited with 1 and `the server's own file has changed or can't be read`, with retries left. The server logged `can't use the master file: …: too many files are open`. Opening 100 silent connections also ended a download that was under way.
- This is minor: I couldn't get it with a limit of 128, 256 or 1,024, and up to 3,000 schools.

### For the owner to decide
README.md or NOTES.md names each of these gaps, wholly or in part. I tried them, and each could hurt a school.

1. **Should a retry keep the names that it has learned?** On a link that drops every 10 MB, an empty folder never got one of 200,000 files with 63-byte paths, since their list is 13 MB. It exited with 1 and advised running it again, which can't help. README.md says that a connection has to carry the names of the missing files, but it can be nearly all of the names. A complete, good copy of that library, with 60,000 files of the school's own beside it, took 12.8 MB to check, and failed on that link in the same way.
2. **Should a repair refuse to write to a file that has other names?** The school's own `mine` was a hard link to its `a`, which differed from the master's. The repair overwrote `mine`, and a third name outside the folder, and exited with 0. Rules 9 and 12 make no exception for that. And where `a` was good and `b` was a hard link to it, though the master's two differ, the repair spoiled `a` (rule 6). Each run then spoiled the other one, and told the school to test its disk. A tool that merges duplicate files leaves such links.
3. **Should replacing all of a copy need a flag?** `--file` named an unrelated file of 50,000 bytes, with a master of 100,000. It was overwritten with no warning, and was reported as repaired.
4. **Should the school's own files be read?** One of 8 GiB made the check of a 10 KB library take 16 s. That grows with whatever the school keeps there, on every run.

### What I tried that held
All of it was with the released programs.
- 1,500 random files and folders, with connections cut, reset or garbled in either direction, and some with another master between connections. Sizes were at the edges of blocks and messages, and names had newlines and bytes that aren't UTF-8. The bytes, the school's own files, the counts of files and the verdict were all right.
- The waits up to 60 s, odd values of `--retries`, signals during a wait, and a server that's stopped or killed and restarted during a download.
- A copy that's spoiled, cut, replaced or removed during a wait, and the school's own files coming and going during 300 repairs.
- Links, pipes and devices as the copy or the master, a master's file swapped for a pipe or a link, the master as its own copy, a copy inside the master, folders 1,500 deep, a limit on file size, and a closed or full standard error.
- The cost of damage from one block to all, in files of 2 to 65,536 blocks and in a folder of 200,000 files. Also 600 strangers with odd hellos and random answers.

I didn't try real bad sectors, power cuts, denied permissions, or a link of 8 kbit/s.

## 2027-01-09, second review, at dbf2699
Three more bugs, none of which loses data. The code is the same as above, so those two are still open. The first two questions for the owner are about a bad copy that's called good.

### Bugs
**1. A large copy that's all bad gets the same first blocks on every retry, and the repair fails.**
- Input: the master is 16 GiB, with no block of zeros. The copy is `truncate -s 16G`, like a download that set its space aside and never began. Repair with `--retries 5` on the ticket's link, which cuts each connection after 10,000,000 bytes to the school.
- Right answer: each connection brings about 10 MB more, as it does for an empty copy on that link. The ticket and README.md say that a download gets through any number of drops. Every connection lasted long enough for its search, which took 9 KB.
- What it did: in two of six runs, the connections kept bringing the 10 MB that the school already had. Those runs exited with 1 after 6 and 9 connections, with just 10 MB mended. The other four lost one to three connections that way in the 15 that I watched.
- A quicker input, which failed in five runs of five, with `--file` or `--folder`: 1 GiB of random bytes, a copy of `truncate -s 1G`, a cut after 300,000 bytes, and `--retries 3`. Under 300 KB was ever mended.

**2. One school's dropped connections fill the server, which then turns everyone away for a quarter of an hour.**
- Input: a master of 16 GiB on a machine with 24 GiB, an empty copy, and `--retries 8`. After each 10,000,000 bytes, the relay closes the school's end and ignores all packets at the server's, as when a modem redials.
- Right answer: the download gets through any number of drops, as the ticket says, since there's no other school. When the relay closed both ends, it passed 130 drops and was never told that the server was busy.
- What it did: after 60 drops and 598 MB, every connection got `the server is busy`, and the run exited with 1. A second school was refused too, until 15 minutes after the first drop.
- These drops came a second apart. On real links it takes 60 in 15 minutes from all schools together, or fewer with a larger master or less memory. More retries would outlast it.

**3. A disk error at the end of a folder's repair is blamed on another program.** This is minor.
- Input: a good folder `c` with 50 files in `c/d`, where the last listing of `c/d` gives an I/O error: `strace -f -o trace -P c/d -e inject=getdents64:error=EIO:when=3+ out/repair … --folder c`.
- Right answer: README.md says that a final check that meets an I/O error says that the disk should be replaced.
- What it did: it exited with 1 and `another program changed the copy during the repair: stop it, and run the repair again`. Nothing had changed, and the disk wasn't mentioned.

### For the owner to decide
README.md or NOTES.md names each of these gaps, wholly or in part. I tried them, and each could hurt a school.

1. **Should the server say when it leaves out links, or has no files?** With an empty folder as the master, as when its disk isn't mounted, a damaged school was told `the copy is already good`, with exit code 0. So it was when the master's books were symbolic links. The server logged nothing, and the only sign was `extra files`.
2. **Should a copy be read again after a wait, even if it seemed good?** While the school waited to retry, `cp -p` put a damaged backup of the same size and time over its good copy. It was told `the copy is already good`, for a file and for a folder. With retries, that gap can last over an hour.
3. **Should `--shrink` cut a file whose master has grown since startup?** The server started on the first 20,480 bytes of a file, and the other 29,520 then arrived. A school with all 50,000 and `--shrink` was cut to 20,480 and told that it was repaired, for a file and for a folder. Rule 6 says that a change to the server's file never makes a copy worse.
4. **Should a retry keep what the search has found?** A copy of 1 GiB that's all bad sent 9 KB of answers on a steady link, and 104 MB on the ticket's. At 16 GiB it sent 16.8 MB for each 10 MB that it got. When the relay counted both directions toward its 10 MB, that repair never got past its first 10 MB.
5. **Should one bad file stop all the rest?** Of three damaged files at the school, the first was read-only, and the other two weren't mended. And a server whose output went to a file in the master's folder refused a school that needed one other block, since that file had changed.
6. **Should the report name the files that it overwrote?** The master had a `notes.txt`, and the school had a shorter one of its own. That was lost, and the only sign was `files repaired: 1`.
7. **Should one address have a limit?** 60 connections that each sent a hello and read nothing made the server of bug 2 turn a school away.

### What I tried that held
All of it was with the released programs.
- Eleven repairs at 8 or 16 kbit/s that took up to 33 minutes, with small and large buffers on the way, and with a folder's 25,000 names.
- Denied permissions on files, subfolders and the folder itself, at both ends, and odd umasks.
- An error in each of the school's calls on files in turn, by `strace`: I/O errors, a full or read-only disk, and failed syncs and locks. No run called a bad copy good.
- A million files, in under 1 KB each at both ends. Names of 255 bytes, or that look like escaped ones, and times in 1902 and 2400.
- Signals while the copy is read, and three repairs at once of a folder, its subfolder and a file in that.

I didn't try real bad sectors or power cuts, or a disk that ignores case.
