# Notes

## Rules that must always hold
A copy is a file or a folder. For a folder, the rules are about the master's files in it, taken together. With `--retries`, a repair may take several connections. Rule 11 is then about each of them. Rules 2, 3 and 4 are about each search, which rule 13 limits, and the others are about the whole run.

1. A block of mine is taken for good only if a check that included it matched.
2. Every check that didn't match has one of its blocks replaced before my repair ends.
3. However bad my copy is, the questions stop within a fixed number of rounds, and I just download the rest.
4. I'm never asked questions that cost more than downloading the blocks in doubt, at their real sizes. The four rounds that may go on a folder's names aren't weighed.
5. I'm told that my copy is good only if all of it is there, is saved, and passes the final check.
6. A repair never makes my copy worse, even if it's cut off, a message is garbled on the way, or the server's file is changed meanwhile.
7. My copy never gets shorter unless I gave `--shrink`, whatever the server sends. It's never cut to a size that the master's file had outgrown by the time of the server's final check.
8. A block that my disk couldn't read is never taken for good until it has been replaced and read back.
9. Whatever the server sends, repairing my folder never removes a file, creates or changes anything outside the folder, or changes a file under any other name. Files that the master lacks are mine. They're left alone, even with `--shrink`, and are no part of the final check.
10. The server never sends anything from outside its folder, whatever a caller sends.
11. A folder is refused before any change if a file is longer than the master's without `--shrink`, or if something of the wrong kind stands where the master has a file, or on the way to it.
12. Only trouble with the link, or a busy server, is tried again, and I never wait through more than `--retries` retries in a row that bring no new block.
13. Once a block has arrived, I'm not searched again or sent that block again, unless the master is different.

## Other rules
### The search
- A short copy gets its missing blocks without questions.
- A round trip is counted as 4096 bytes, so good blocks are sometimes sent to save one. In a folder of tiny files that can be many, at 13 bytes each besides their own. A good file is still never written to, and doesn't count as repaired.
- All of a search's rounds together take no more than the blocks being searched, and at most 64 bytes for each.
- If answers contradict each other, a mismatched group may have only cleared blocks. Then one of those that the fewest checks cleared is replaced. If it has no blocks at all, the server calls the answers impossible.

### The school's copy
- A single file that's too long is refused before any question, and the error gives both sizes. If one end has a file and the other a folder, the error says which the server has.
- A folder's files are matched by exact path, at any depth. The folder is also refused if the school may not read a file of the master's, or a subfolder on the way to one. The error names the first thing that's in the way, such as `s007` for a link on the way to `s007/x`.
- A file that can't be written, or that has other names, only ends the repair when its turn comes, so others may have been mended by then. Its names are counted each time that it's opened to be changed, even if all of them are the master's. With `--file`, the copy is mended under all of its names.
- Empty files are created, and long ones cut, at the end, so a repair that's cut off does neither.
- A missing file is never created over one that has appeared meanwhile, or over another spelling of its name on a disk that ignores case. The repair fails.
- The school's own files may change freely during a repair.
- A final check that fails starts no download, since the likeliest cause is the school's own disk. The school is told, and can run the repair again.
- If the disk fails to save, the school is told to restart the machine before trying again, since until then the system may show the lost bytes as saved. To save more than 32 files and folders, the school syncs the whole disk that they're on.

### Unreadable blocks
- One I/O error makes a block unreadable for the rest of the run, and the repair fails if the server doesn't send it. A few rarer errors, such as a corrupt file system's, can't be told from an I/O error. Any other, such as denied access, ends the repair, unless it's in one of the school's own files.
- The warning is printed before connecting, so it's there even if the repair fails. The report ends with `unreadable blocks: N`. That count and the limit of 4,096 include blocks that `--shrink` cut off, and those in the school's own files, which stay as they are and don't keep a folder from being "already good".
- Going over that limit, or a block that can't be read for the final check, has the school told that its disk should be replaced.

### Retries
- Trouble with the link is a connection that can't be made for any reason, even a mistyped name, one that ends early or times out, a garbled message, or answers that the server calls impossible. A garbled hello has the server hang up with nothing sent.
- Before each wait, standard error gets a line such as `the server is busy: trying again in 4 s`. When no retry is left, the exit code is 1, with the last error.
- A block is new once its whole message has arrived intact, if this run hasn't yet received it from that master. A master is different if its final check is.
- The copy stays locked during the waits, and isn't read again until the final check. Nothing is remembered from one run to the next.
- The school is told which blocks are due before the first is sent, and from then on isn't searched again, even if the server is restarted. Only the latest search is remembered, so going back to an earlier master starts another.
- The names that arrived are kept for as long as the master's names and sizes are the same, unless one of the school's answers about names was garbled. The checks of names start again if the link drops before the first piece of the list.
- If the server has another master on a later connection, the copy is repaired to that one, and the refusals go by the copy as it is by then. A file that the run added for the old master is left there, and isn't counted.
- The report is printed once, with totals. It counts a block each time that it's sent, the rounds and bytes spent on names, and the bytes of messages that were cut short or garbled. Its counts of files and "already good" go by the copy as the run first found it.
- A school may be silent for five minutes over an answer, and waits ten for a silent server, each counted from when the last message would have crossed a link of 8 kbit/s. A download may stall for fifteen minutes, even after the server has handed over its last block.

### The master
- The server reads all of the master before it listens. It exits with 1 if any of that can't be read or changes meanwhile, or with `no files` if a folder has no regular file at any depth.
- If the folder has symbolic links, pipes, sockets or devices, a line on standard error says how many are `left out`, and gives the first path in byte order. A file with hard links is sent like any other.
- If a block that's due has changed, the repair stops, the server logs it, and the school is told that the server's own file has changed. It stops before any block if a folder's file that the school lacks, or is due blocks of, has vanished, or has a new size or time and other bytes.
- If a file is to be cut, the server also confirms its size before the first block. It goes by the name, so a file that has shrunk, vanished or been replaced by one of another size stops the repair too. Without a cut, a single file that's replaced whole is still served as it was.
- A server that's full or shutting down says that it's busy, and gives no other reason.

### Memory
- Each end keeps 8 bytes for each block, and under 1 KB for each of a folder's files if paths are of a usual length. The school keeps 2 more for each block, 1 for each other master that it has met, and another 8 during the final check.
- For each school, the server sets aside 50 bytes for each block. For a folder it's 74, with 64 for each file and twice the list of names.
