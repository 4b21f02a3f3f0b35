# The protocol
One TCP connection is one try at a repair. The server keeps nothing from one to the next, so a school that tries again brings a bookmark. Fixed-size numbers are big-endian, and a *varint* is unsigned LEB128. A file is cut into blocks of 4096 bytes, numbered from 0, and the last may be short. A *summary* is a file's size in 8 bytes, and then its SHA-256. A block that the school's disk can't read is hashed as if it had no bytes, both there and in its digest, so it never matches the master's.

*Flags* are a varint that says how many there are, and then whichever of these is shorter, or the first if neither is: a 0 and the runs that are set, as in a layer of singles but without its first 0; or a 1 and a bit for each flag, lowest first and padded to a byte.

The school begins with its *hello*: `mend/4\n`, its copy's summary, a byte that's 1 if the copy may be cut and otherwise 0, and the CRC-32 (as in gzip) of those, in 4 bytes. If the version, that byte or the CRC is wrong, the server hangs up without sending anything. After that the school only answers questions.

A school that tries again describes its copy as it is by then, with the blocks that it has written. If there are any, it doesn't know the file's SHA-256, and sends 32 zeros in its place. Those match no master, so if its bookmark is no use, the server searches as it would in a damaged copy.

Each of the server's messages is a letter, a 4-byte length, a body of that length, and the CRC-32 of all of those. If the CRC is wrong, the school gives up without acting on the message.

The school's answers have no CRC. Garbling them can waste bytes or fail the repair, but the server still sends only the master's own blocks and summary.

| Letter | Body | What the school does |
|-|-|-|
| `Q` | a question | Sends a 4-byte checksum for each group that's asked for, layer by layer, with no framing |
| `D` | the master's summary, and flags for the blocks at the start of the file | Notes that the flagged blocks are *due*, and so are all after them. This comes before the first `B`, and is left out if no block is due |
| `B` | a block's number in 4 bytes, and up to 16 blocks | Writes them, starting at that block |
| `F` | the master's summary | Cuts its copy if that's longer, or gives up if it mayn't. Then it saves the copy, and checks all of it. This is the last message |
| `S` | one byte: 1 busy, 2 the master has changed or can't be read, 3 impossible answers, 4 the server has a folder, 5 it has a single file | Gives up. This is the last message |

If the copy is longer than the master and mayn't be cut, the server sends `F` at once, so that the school gives up with nothing changed. If it may be cut, the server sends `S` in place of `F` unless the master still has that size. So it does for each file of a folder.

## A question
It has an 8-byte seed, a varint that says how many blocks at the start of the file take part, and then up to 64 layers. A layer is one of these:

- **Scattered:** the varints `groups` and `asked`, with 1 ≤ `asked` ≤ `groups` ≤ the number of blocks. Each block is in the group `((noise >> 32) * groups) >> 32`, and the groups below `asked` are checked.
- **Singles:** a 0, then runs of consecutive blocks, then a 0. A run is two varints: its length, and the gap since the end of the last run, or since the start of the file. Each block is a group by itself.

With arithmetic that wraps at 64 bits, and SplitMix64's output function as `mix`:

    layer_seed = mix(seed + the layer's position in the question, from 0)
    noise      = mix(layer_seed + block * 0x9e3779b97f4a7c15)
    digest     = the first 8 bytes of the block's SHA-256
    checksum   = the low 32 bits of the sum of mix(noise ^ digest) over the group's blocks

## A folder
A *path* is the system's own bytes, with `/` between names. It has no zero byte, and no name in it is empty, `.` or `..`. An *entry* is a path's length as a varint, the path, and the file's size as a varint. Files are always taken in the byte order of their paths. There are three checks, each of which is the summary of some bytes:

- **Names:** the entries.
- **Digests:** the 8-byte digests of some blocks, which are defined above.
- **Contents:** each file's entry, followed by its SHA-256. This is what `F` has.

The school's hello is `tree/2\n`, the names check and the digests check of all the files that it could read, and the CRC-32 of those. The server first tells it the master's names:

| Letter | Body | What the school does |
|-|-|-|
| `C` | an 8-byte seed, and a 4-byte checksum for each of 1 to 16,000 groups | Sends a bit for each group, lowest first and padded to a byte, which is 1 if its own checksum is the same. Each end then *clears* its entries in those groups |
| `N` | the master's names check, and up to 65,496 more bytes of the *list*, which is the master's entries that weren't cleared | Keeps them |
| `E` | the master's names check | Gives up, unless that's the check of its cleared entries and the list together. It also gives up if it has to refuse the repair. Otherwise it sends its holdings |
| `R` | nothing | Carries on from its bookmark. Without this, it forgets the names of earlier connections at the first `N` or `E` |

Only the entries that aren't cleared yet take part in a `C`, and there are three of those at most:

    noise    = mix(seed + the first 8 bytes of the entry's SHA-256)
    group    = ((noise >> 32) * groups) >> 32
    checksum = the low 32 bits of the sum of the group's noise

The *holdings* are framed like the server's messages, with the letter `H`. They have the digests check of the school's *comparable* blocks, and then a varint for each file in the list: 0 if the school lacks it, and otherwise its own size plus 1. If they're garbled, the server hangs up. All of a file's blocks are comparable if it's the same size at both ends. Otherwise it's the full blocks that both have.

If the hello has the master's names check, the server sends `E` at once, and the school sends no holdings, since its hello has said it all.

Then come `Q`, `D`, `B` and `F`, as for a file, but there's no `Q` if the digests check matched.

- A question is about the comparable blocks alone, which it numbers from 0, file after file.
- `D` has the contents check, and flags for the comparable blocks, in the same order. All other blocks are due.
- `B` numbers all of the master's blocks, file after file. Its blocks are whole, and are all of one file, which the school creates if it has to.
- At `F`, the school also creates the empty files that it lacks, and cuts those that are too long.

## A bookmark
A school that has learned something on an earlier connection sends a bookmark before its hello. That's `back/1\n`, a summary that says which master it's about, the size of the message that follows in 4 bytes, and the CRC-32 of those. The message is framed like the server's. If the summary isn't the master's, the server skips the message, and goes by the hello alone. Otherwise it hangs up if any of the bookmark is garbled.

**After a `D`,** the summary is the one from that, and the message has the letter `D` and three sets of flags:

1. One for each of the master's blocks, which is set if that's still due.
2. One for each of a folder's files, which is set if that's empty and the school lacks it.
3. One for each of a folder's files, which is set if the school's is too long.

A single file has no flags in the last two. The server asks nothing, and sends just the blocks that are due, and `F`. For a folder it begins with `R` and `E`, and the school sends no holdings.

**After an `N` or `E`, but no `D` since,** the summary is the master's names check, and the message has the letter `N`. It has the summary of as much of the list as has arrived, and then, for each `C` that came before that list, its seed and the school's answer as flags. The server works out the list again from those. If that begins with the bytes that the school has, it sends `R`, the rest of the list and `E`. If it doesn't, or the hello has the master's names check, it goes by the hello alone.

## What the server asks
A school needn't rely on any of this.

1. It surveys up to 16 groups of each size: the whole file, quarters, sixteenths and so on. For a file of under about 4 MiB, it asks for every block's checksum instead.
2. It works out the likeliest number of bad blocks from all the answers so far. If that's over a quarter of the file, it checks a sample of 2048 single blocks to be surer.
3. It takes whichever move should waste the fewest bytes: more layers of groups, each of which clears about half of the good suspects; a checksum of each suspect; or sending the suspects. After a question, it goes back to step 2.
