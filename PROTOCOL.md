# The protocol
One TCP connection is one repair. Fixed-size numbers are big-endian, and a *varint* is unsigned LEB128. A file is cut into blocks of 4096 bytes, numbered from 0, and the last may be short. A *summary* is a file's size in 8 bytes, and then its SHA-256. A block that the school's disk can't read is hashed as if it had no bytes, both there and in its digest, so it never matches the master's.

The school begins with its *hello*: `mend/3\n`, its copy's summary, a byte that's 1 if the copy may be cut and otherwise 0, and the CRC-32 (as in gzip) of those, in 4 bytes. If the version, that byte or the CRC is wrong, the server hangs up without sending anything. After that the school only answers questions.

Each of the server's messages is a letter, a 4-byte length, a body of that length, and the CRC-32 of all of those. If the CRC is wrong, the school gives up without acting on the message.

The school's answers have no CRC. Garbling them can waste bytes or fail the repair, but the server still sends only the master's own blocks and summary.

| Letter | Body | What the school does |
|-|-|-|
| `Q` | a question | Sends a 4-byte checksum for each group that's asked for, layer by layer, with no framing |
| `B` | a block's number in 4 bytes, and up to 16 blocks | Writes them, starting at that block |
| `F` | the master's summary | Cuts its copy if that's longer, or gives up if it mayn't. Then it saves the copy, and checks all of it. This is the last message |
| `S` | one byte: 1 busy, 2 the master has changed or can't be read, 3 impossible answers | Gives up. This is the last message |

If the copy is longer than the master and mayn't be cut, the server sends `F` at once, so that the school gives up with nothing changed.

## A question
It has an 8-byte seed, a varint that says how many blocks at the start of the file take part, and then up to 64 layers. A layer is one of these:

- **Scattered:** the varints `groups` and `asked`, with 1 ≤ `asked` ≤ `groups` ≤ the number of blocks. Each block is in the group `((noise >> 32) * groups) >> 32`, and the groups below `asked` are checked.
- **Singles:** a 0, then runs of consecutive blocks, then a 0. A run is two varints: its length, and the gap since the end of the last run, or since the start of the file. Each block is a group by itself.

With arithmetic that wraps at 64 bits, and SplitMix64's output function as `mix`:

    layer_seed = mix(seed + the layer's position in the question, from 0)
    noise      = mix(layer_seed + block * 0x9e3779b97f4a7c15)
    digest     = the first 8 bytes of the block's SHA-256
    checksum   = the low 32 bits of the sum of mix(noise ^ digest) over the group's blocks

## What the server asks
A school needn't rely on any of this.

1. It surveys up to 16 groups of each size: the whole file, quarters, sixteenths and so on. For a file of under about 4 MiB, it asks for every block's checksum instead.
2. It works out the likeliest number of bad blocks from all the answers so far. If that's over a quarter of the file, it checks a sample of 2048 single blocks to be surer.
3. It takes whichever move should waste the fewest bytes: more layers of groups, each of which clears about half of the good suspects; a checksum of each suspect; or sending the suspects. After a question, it goes back to step 2.
