# Notes

## Rules that must always hold
A copy is a file or a folder. For a folder, the rules are about the master's files in it, taken together. With `--retries`, a repair may take several connections. Rule 13 is then about each of them. Rules 2, 3 and 4 are about each search, which rule 18 limits, and the others are about the whole run.

1. A block of mine is taken for good only if a check that included it matched.
2. Every check that didn't match has one of its blocks replaced before my repair ends.
3. However bad my copy is, the questions stop within a fixed number of rounds, and I just download the rest.
4. I'm never asked questions that cost more than downloading the blocks in doubt, at their real sizes. The four rounds that may go on a folder's names aren't weighed.
5. I'm told that my copy is good only if all of it, as it's saved, passes the whole-file check.
6. A repair never makes my copy worse, even if it's cut off, a message is garbled on the way, or the server's file is changed meanwhile.
7. My copy never gets shorter unless I gave `--shrink`, whatever the server sends.
8. A block that my disk couldn't read is never taken for good until it has been replaced and read back.
9. A repair never creates or changes anything outside my folder, and never removes a file, whatever the server sends.
10. The server never sends anything from outside its folder, whatever a caller sends.
11. I'm told that my folder is good only if every one of the master's files is in it, whole and saved.
12. Files that the master lacks are mine. They're left alone, even with `--shrink`, and are no part of the final check.
13. A folder is refused before any change if a file is longer than the master's without `--shrink`, or if something of the wrong kind stands where the master has a file, or on the way to it.
14. I never wait through more than `--retries` retries in a row that bring no new block.
15. Only trouble with the link, or a busy server, is tried again.
16. Repairing my folder never changes a file under any other name.
17. My copy is never cut to a size that the master's file has outgrown.
18. Once a block has arrived, I'm not searched again or sent that block again, unless the master is different.

## Other rules
- A server has one file or one folder, which has to be under 16 TiB, with each file counted in whole blocks. It reads all of it before it listens, and each end keeps 8 bytes in memory for each block. The school keeps 2 more, 1 for each other master that it has met, and another 8 during the final check. The server sets aside 50 more for each block and school, and takes as many schools at once as fit in half of its memory.
- A folder takes more: under 1 KB for each file at each end, if paths are of a usual length. For each school, the server sets aside 74 bytes for each block, 64 for each file, and twice the list of names.
- The school trusts the server that it names. A server that lists a file of the school's own has it overwritten.
- A final check that fails starts no download, since the likeliest cause is the school's own disk. The school is told, and can run the repair again.
- The copy has to exist, so that a mistyped name doesn't start a download. An empty file or folder gets everything.
- A copy that's too short gets the missing blocks without questions. Blocks are only compared with those at the same place, so inserted bytes count as damage to all that follows.
- One I/O error makes a block unreadable, even if a second try would have read it. A few rarer errors, such as a corrupt file system's, can't be told from an I/O error, and count as one. Any other, such as denied access, ends the repair.
- If the server doesn't send an unreadable block, the repair fails, even if that block reads well by then. Nothing is remembered from one run to the next.
- The warning that the disk may be failing is printed before connecting, so it's there even if the repair then fails. `unreadable blocks` also counts any that `--shrink` cut off.
- A round trip is counted as 4096 bytes, so a good block is sometimes sent to save one. In a folder of tiny files that can be many, at 13 bytes each besides their own. They count in `blocks replaced`, but a good file is never written to, and doesn't count as repaired.
- If answers contradict each other, a mismatched group may have only cleared blocks. Then one of its blocks is replaced, which is one that the fewest checks cleared. If it has no blocks at all, the repair is refused.
- If the master changes while the server reads it at startup, the server exits with 1. It goes by each file's size and time, so it misses a change that keeps both. It also exits with 1 if any file or subfolder of the master can't be read.
- If a block that's due to be sent has changed in the master, that repair stops, and the server logs it.
- A repair needs a file of the master's folder if the school lacks it, or is due any of its blocks. If one of those has vanished, or has a new size or time and other bytes, the repair stops before any block is sent. One that was only touched, or was put back as it was, is still served. Files that are added after startup aren't.
- If a file is to be cut, the server looks at its own file's size before the first block, and again just before the final check. Growth after that, while the last messages cross the link, is missed. It goes by the name, so a file that has shrunk, vanished or been replaced by one of another size stops the repair too. Without a cut, a master that's replaced whole is still served as it was.
- A message that's garbled on the way to the school ends that connection. A retry, or the next run, keeps the blocks that came before it.
- A hello that's garbled gets no question and no block. The server hangs up, so to the school it's a connection that ended early.
- The server also hangs up on a program that speaks an earlier version of the protocol, so both ends have to be updated together. A school can't tell that from a dropped link, and uses up its retries on it.
- Any connection that can't be made is tried again, even if the server's name is mistyped or a firewall forbids it.
- A block is new if this run hasn't yet received it from that master. So a different master's blocks restore the retries, but two masters that take turns can't do so for ever. It only counts once its whole message, of up to 64 KiB, has arrived with the right CRC. Names and questions restore no retries.
- A retry doesn't read the copy again. It goes by the first reading and by what the run has written since, so a block that couldn't be read stays in doubt until it's replaced.
- The school is told which blocks are due before the first is sent. From then on it isn't searched again, even if no block has arrived yet. Each retry tells the server what's still due, which takes a few bytes for each run of blocks, and at most a bit for each of the master's.
- A master is different if its final check is. Only the latest search is remembered, so going back to an earlier master starts another.
- The names that arrived are kept for as long as the master's names and sizes are the same. They're only sent again if one of the school's answers about names was garbled. The checks of names start again if the link drops before the first piece of the list.
- If the server is restarted with another master between two connections, the copy is repaired to the new one. The refusals go by the copy as it is by then, with what the run has added. A file that the run added for the old master is left there, and isn't counted.
- `blocks replaced` counts a block each time that it's sent, and `bytes received` includes messages that were cut short or garbled.
- A second repair of the same copy is refused while the first runs or waits. A repair of a file or a subfolder inside a folder isn't kept out by one of that folder.
- If another program changes, replaces or removes the copy while it's being checked, or before the result is printed, the repair fails. As with the master, a change that keeps the file's size and time is missed. In a folder, so is a change to a file that the last listing has already passed. The school's own files may change freely.
- If the school's disk fails to save, the school is told to restart the machine before trying again. Until then, the system may show the lost bytes as if they were saved, and a repair would find nothing wrong.
- A folder's offending path is that of the thing in the way, such as `s007` for a link on the way to `s007/x`. A file or subfolder that can't be read, where the master has a file, is refused along with those, before any change. A damaged file that can be read but not written only ends the repair when its turn comes.
- A file's names are counted each time that it's opened to be written or cut, so a hard link only ends the repair when its turn comes. It does so even if all of its names are the master's, and should have the same bytes.
- An unreadable block in one of the school's own files is counted and warned of, and stays as it is. The folder can still be "already good".
- Empty files are created, and long ones cut, at the end, so a repair that's cut off does neither.
- A missing file is never created over one that has appeared meanwhile, or over another spelling of its name on a disk that ignores case. The repair fails.
- To save more than 32 files and folders, the school syncs the whole disk that they're on.
- Links as slow as 8 kbit/s are allowed for. A school may be silent for five minutes over an answer, and waits ten minutes for a silent server, each counted from when the last message would have crossed such a link. A download may stall for fifteen minutes, even after the server has handed over its last block.
