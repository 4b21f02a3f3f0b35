#!/usr/bin/env python3
"""Plays each end against the other's built program, with code written from PROTOCOL.md alone.

The two programs share their checksums and their wire format, so they'd agree on a slip in either.
"""
import hashlib
import io
import os
import re
import socket
import struct
import zlib

from helpers import BLOCK, PORT, expect_success, rng, serving, start_repair

MAGIC = b"mend/4\n"
MASK = (1 << 64) - 1


def mix(n):
    n &= MASK
    n = ((n ^ (n >> 30)) * 0xBF58476D1CE4E5B9) & MASK
    n = ((n ^ (n >> 27)) * 0x94D049BB133111EB) & MASK
    return n ^ (n >> 31)


def digest(block):
    return int.from_bytes(hashlib.sha256(block).digest()[:8], "big")


def blocks_of(file):
    return [file[at : at + BLOCK] for at in range(0, len(file), BLOCK)]


def answer(blocks, seed, block_count, layers):
    """A layer is (groups, asked) if it's scattered, and a list of (length, gap) if it's singles."""
    digests = [digest(block) for block in blocks]
    sums = []
    for position, layer in enumerate(layers):
        layer_seed = mix(seed + position)
        noise = [mix(layer_seed + block * 0x9E3779B97F4A7C15) for block in range(block_count)]
        if isinstance(layer, tuple):
            groups, asked = layer
            members = [[] for _ in range(groups)]
            for block in range(block_count):
                members[((noise[block] >> 32) * groups) >> 32].append(block)
            members = members[:asked]
        else:
            members, end = [], 0
            for length, gap in layer:
                members += [[block] for block in range(end + gap, end + gap + length)]
                end += gap + length
        sums += [sum(mix(noise[block] ^ digests[block]) for block in group) for group in members]
    return b"".join(struct.pack(">I", total & 0xFFFFFFFF) for total in sums)


def varint(n):
    return bytes([n]) if n < 128 else bytes([n & 127 | 128]) + varint(n >> 7)


def read_varint(stream):
    byte = stream.read(1)[0]
    return byte if byte < 128 else byte & 127 | read_varint(stream) << 7


def encode_question(seed, block_count, layers):
    numbers = [block_count]
    for layer in layers:
        numbers += layer if isinstance(layer, tuple) else [0, *(n for run in layer for n in run), 0]
    return struct.pack(">Q", seed) + b"".join(map(varint, numbers))


def decode_question(body):
    stream = io.BytesIO(body[8:])
    block_count, layers = read_varint(stream), []
    while stream.tell() < len(body) - 8:
        if groups := read_varint(stream):
            layers.append((groups, read_varint(stream)))
        else:
            layers.append([])
            while length := read_varint(stream):
                layers[-1].append((length, read_varint(stream)))
    return int.from_bytes(body[:8], "big"), block_count, layers


def encode_flags(flags):
    runs, end = [], 0
    for run in re.finditer(b"\x01+", bytes(flags)):
        runs += [len(run[0]), run.start() - end]
        end = run.end()
    as_runs = b"".join(map(varint, [*runs, 0]))
    as_bits = encode_bits(flags)
    return varint(len(flags)) + (b"\0" + as_runs if len(as_runs) <= len(as_bits) else b"\1" + as_bits)


def encode_bits(flags):
    return sum(bit << at for at, bit in enumerate(flags)).to_bytes((len(flags) + 7) // 8, "little")


def decode_bits(bits, count):
    return [int.from_bytes(bits, "little") >> at & 1 for at in range(count)]


def summary(file):
    return struct.pack(">Q", len(file)) + hashlib.sha256(file).digest()


def with_crc(message):
    return message + struct.pack(">I", zlib.crc32(message))


def frame(letter, body):
    return with_crc(letter + struct.pack(">I", len(body)) + body)


def read_frame(stream):
    letter, length = struct.unpack(">cI", stream.read(5))
    body = stream.read(length)
    assert stream.read(4) == frame(letter, body)[-4:]
    return letter, body


def bookmark(check, letter, body):
    message = frame(letter, body)
    return with_crc(b"back/1\n" + check + struct.pack(">I", len(message))) + message


def due_bookmark(check, blocks, missing=(), too_long=()):
    return bookmark(check, b"D", b"".join(map(encode_flags, [blocks, missing, too_long])))


def names_bookmark(check, listing, answers):
    checks = b"".join(struct.pack(">Q", seed) + encode_flags(matched) for seed, matched in answers)
    return bookmark(check, b"N", summary(listing) + checks)


def play_school(copy, master, hello, may_shrink=False):
    """Repairs a copy from the real server. Returns the number of rounds, and the blocks it sent."""
    repaired, rounds, sent, due = bytearray(copy), 0, [], None
    with socket.create_connection(("127.0.0.1", PORT), timeout=60) as link:
        stream = link.makefile("rb")
        link.sendall(with_crc(MAGIC + hello + bytes([may_shrink])))
        while True:
            letter, body = read_frame(stream)
            if letter == b"Q":
                link.sendall(answer(blocks_of(copy), *decode_question(body)))
                rounds += 1
            elif letter == b"D":
                assert (due, sent) == (None, [])
                due = body
            elif letter == b"B":
                first, blocks = int.from_bytes(body[:4], "big"), body[4:]
                assert 0 < len(blocks) <= 16 * BLOCK
                repaired[first * BLOCK : first * BLOCK + len(blocks)] = blocks
                sent += range(first, first + (len(blocks) + BLOCK - 1) // BLOCK)
            else:
                assert (letter, body, stream.read()) == (b"F", summary(master), b"")
                assert repaired == master + copy[len(master) :]
                chosen = [block in sent for block in range(len(comparable({b"": copy}, {b"": master})))]
                assert due == (summary(master) + encode_flags(chosen) if sent else None)
                return rounds, sent


def damaged(file, offsets):
    copy = bytearray(file)
    for offset in offsets:
        copy[offset] ^= 1
    return bytes(copy)


def check_server(master):
    with open("master", "wb") as file:
        file.write(master)
    with serving("master"):
        # A good copy is questioned if its hello has some other hash. Any checksum of the survey
        # that differed from ours would have to be explained by a block.
        assert play_school(master, master, summary(master)[:8] + bytes(32)) == (1, [])

        # A copy this short has its blocks listed singly, so just the bad and the missing are sent.
        copy = damaged(master, [BLOCK - 1, 7 * BLOCK])[: 200 * BLOCK]
        assert play_school(copy, master, summary(copy)) == (1, [0, 7, *range(200, 1500)])

        # What's due is shorter as bits than as runs.
        copy = damaged(master, range(0, 200 * BLOCK, 2 * BLOCK))[: 200 * BLOCK]
        assert play_school(copy, master, summary(copy)) == (1, [*range(0, 200, 2), *range(200, 1500)])

        copy = damaged(master, [0, 700 * BLOCK - 1, len(master) - 1])
        play_school(copy, master, summary(copy))

        # A longer copy is only questioned if it may be cut. Its last block isn't the master's size.
        copy = master + b"junk"
        assert play_school(copy, master, summary(copy)) == (0, [])
        assert play_school(copy, master, summary(copy), may_shrink=True) == (1, [1499])

        with socket.create_connection(("127.0.0.1", PORT), timeout=60) as link:
            link.sendall(due_bookmark(summary(master), [n == 7 for n in range(1500)]))
            link.sendall(with_crc(MAGIC + summary(master)[:8] + bytes(33)))
            expected = frame(b"B", struct.pack(">I", 7) + blocks_of(master)[7]) + frame(b"F", summary(master))
            assert link.makefile("rb").read() == expected


def check_school(master):
    copy = damaged(master, [300 * BLOCK - 1]) + b"junk"
    with open("copy", "wb") as file:
        file.write(copy)
    questions = [
        (MASK, 1500, [(1, 1), (4, 4), (1024, 16), [(2, 0), (200, 130), (1, 1167)], (1500, 1500)]),
        (rng.getrandbits(64), 300, [(7, 7)] * 64),
    ]
    with socket.create_server(("127.0.0.1", 0)) as listener:
        listener.settimeout(60)
        school = start_repair("--file", "copy", "--shrink", "--retries", "1", port=listener.getsockname()[1])
        try:
            with listener.accept()[0] as link:
                link.settimeout(60)
                stream = link.makefile("rb")
                assert stream.read(52) == with_crc(MAGIC + summary(copy) + b"\x01")
                for question in questions:
                    link.sendall(frame(b"Q", encode_question(*question)))
                    expected = answer(blocks_of(copy), *question)
                    assert stream.read(len(expected)) == expected
                link.sendall(frame(b"D", summary(master) + encode_flags([290 <= n < 306 for n in range(1499)])))
                link.sendall(frame(b"B", struct.pack(">I", 290) + master[290 * BLOCK : 306 * BLOCK]))
                link.shutdown(socket.SHUT_WR)
            with listener.accept()[0] as link:
                link.settimeout(60)
                stream = link.makefile("rb")
                expected = due_bookmark(summary(master), [n == 1499 for n in range(1500)])
                expected += with_crc(MAGIC + summary(copy)[:8] + bytes(32) + b"\x01")
                assert stream.read(len(expected)) == expected
                link.sendall(frame(b"B", struct.pack(">I", 1499) + master[1499 * BLOCK :]))
                link.sendall(frame(b"F", summary(master)))
                assert stream.read() == b""
            expect_success(school, waits=[1], timeout=60)
        finally:
            school.kill()
    with open("copy", "rb") as file:
        assert file.read() == master


def entries(folder):
    """A folder is a dictionary from each path's bytes to the file's."""
    return [varint(len(path)) + path + varint(len(folder[path])) for path in sorted(folder)]


def names_check(folder):
    return summary(b"".join(entries(folder)))


def digests_check(blocks):
    return summary(b"".join(struct.pack(">Q", digest(block)) for block in blocks))


def contents_check(folder):
    hashes = [hashlib.sha256(folder[path]).digest() for path in sorted(folder)]
    return summary(b"".join(entry + sha for entry, sha in zip(entries(folder), hashes)))


def comparable(copy, master):
    found = []
    for path in sorted(master.keys() & copy.keys()):
        sizes = len(copy[path]), len(master[path])
        found += blocks_of(copy[path])[: None if sizes[0] == sizes[1] else min(sizes) // BLOCK]
    return found


def folder_hello(copy):
    return with_crc(b"tree/2\n" + names_check(copy) + digests_check(comparable(copy, copy)))


def name_check(doubts, seed, groups):
    """Returns each entry's group, and each group's checksum."""
    group_of, sums = {}, [0] * groups
    for entry in doubts:
        noise = mix(seed + digest(entry))
        group_of[entry] = ((noise >> 32) * groups) >> 32
        sums[group_of[entry]] += noise
    return group_of, [total & 0xFFFFFFFF for total in sums]


def compare_names(ours, theirs, seed, groups):
    """Returns the server's message, the school's answer, and what each end still has in doubt."""
    (our_groups, our_sums), (their_groups, their_sums) = (name_check(end, seed, groups) for end in (ours, theirs))
    matched = [one == other for one, other in zip(our_sums, their_sums)]
    return (
        struct.pack(f">Q{groups}I", seed, *our_sums),
        encode_bits(matched),
        [entry for entry in ours if not matched[our_groups[entry]]],
        [entry for entry in theirs if not matched[their_groups[entry]]],
    )


def holdings(copy, master, listed):
    paths = [path for path, entry in zip(sorted(master), entries(master)) if entry in listed]
    sizes = b"".join(varint(len(copy[path]) + 1 if path in copy else 0) for path in paths)
    return frame(b"H", digests_check(comparable(copy, master)) + sizes)


def write_folder(top, folder):
    for path, contents in folder.items():
        os.makedirs(os.path.dirname(top + b"/" + path), exist_ok=True)
        with open(top + b"/" + path, "wb") as file:
            file.write(contents)


def last_bookmark(master):
    """For the copy in check_folders, once it has all of its blocks but the last."""
    block_count = sum(len(blocks_of(file)) for file in master.values())
    missing, too_long = ([path == name for path in sorted(master)] for name in (b"a.empty", b"a/200"))
    return due_bookmark(contents_check(master), [n == 501 for n in range(block_count)], missing, too_long)


def last_messages(master, wanted):
    messages = [(b"R", b""), (b"E", names_check(master)), (b"B", wanted[-1]), (b"F", contents_check(master))]
    return b"".join(frame(*message) for message in messages)


def check_folder_server(master, copy, due, wanted):
    write_folder(b"master-folder", master)
    with serving("master-folder"):
        with socket.create_connection(("127.0.0.1", PORT), timeout=60) as link:
            stream = link.makefile("rb")
            link.sendall(folder_hello(copy))
            ours, theirs, answers = entries(master), entries(copy), []
            while (message := read_frame(stream))[0] == b"C":
                seed, groups = int.from_bytes(message[1][:8], "big"), len(message[1]) // 4 - 2
                body, bits, ours, theirs = compare_names(ours, theirs, seed, groups)
                assert message[1] == body
                link.sendall(bits)
                answers.append((seed, decode_bits(bits, groups)))
            assert len(ours) < len(master) / 2 and message == (b"N", names_check(master) + b"".join(ours))
            assert read_frame(stream) == (b"E", names_check(master))
            link.sendall(holdings(copy, master, ours))

            letter, body = read_frame(stream)
            assert letter == b"Q"
            link.sendall(answer(comparable(copy, master), *decode_question(body)))
            assert read_frame(stream) == (b"D", due)
            for body in wanted:
                assert read_frame(stream) == (b"B", body)
            assert read_frame(stream) == (b"F", contents_check(master))

        with socket.create_connection(("127.0.0.1", PORT), timeout=60) as link:
            stream, listing = link.makefile("rb"), b"".join(ours)
            link.sendall(names_bookmark(names_check(master), listing[:3], answers) + folder_hello(copy))
            for message in [(b"R", b""), (b"N", names_check(master) + listing[3:]), (b"E", names_check(master))]:
                assert read_frame(stream) == message

        with socket.create_connection(("127.0.0.1", PORT), timeout=60) as link:
            link.sendall(last_bookmark(master) + folder_hello(copy))
            assert link.makefile("rb").read() == last_messages(master, wanted)


def check_folder_school(master, copy, due, wanted):
    write_folder(b"copy-folder", copy)
    with socket.create_server(("127.0.0.1", 0)) as listener:
        listener.settimeout(60)
        school = start_repair("--folder", "copy-folder", "--shrink", "--retries", "1", port=listener.getsockname()[1])
        try:
            with listener.accept()[0] as link:
                link.settimeout(60)
                stream = link.makefile("rb")
                assert stream.read(91) == folder_hello(copy)
                ours, theirs, answers = entries(master), entries(copy), []
                for seed, groups in [(MASK, 13), (7, 40)]:
                    body, bits, ours, theirs = compare_names(ours, theirs, seed, groups)
                    link.sendall(frame(b"C", body))
                    assert stream.read(len(bits)) == bits
                    answers.append((seed, decode_bits(bits, groups)))

                listing = b"".join(ours)
                link.sendall(frame(b"N", names_check(master) + listing[:3]))
                link.shutdown(socket.SHUT_WR)
            with listener.accept()[0] as link:
                link.settimeout(60)
                stream = link.makefile("rb")
                expected = names_bookmark(names_check(master), listing[:3], answers) + folder_hello(copy)
                assert stream.read(len(expected)) == expected
                link.sendall(frame(b"R", b"") + frame(b"N", names_check(master) + listing[3:]))
                link.sendall(frame(b"E", names_check(master)))
                expected = holdings(copy, master, ours)
                assert stream.read(len(expected)) == expected

                question = (5, len(comparable(copy, master)), [(7, 7), [(3, 1)]])
                link.sendall(frame(b"Q", encode_question(*question)))
                expected = answer(comparable(copy, master), *question)
                assert stream.read(len(expected)) == expected
                link.sendall(frame(b"D", due))
                link.sendall(b"".join(frame(b"B", body) for body in wanted[:-1]))
                link.shutdown(socket.SHUT_WR)
            with listener.accept()[0] as link:
                link.settimeout(60)
                stream = link.makefile("rb")
                assert stream.read(len(last_bookmark(master))) == last_bookmark(master)
                assert stream.read(91).startswith(b"tree/2\n")
                link.sendall(last_messages(master, wanted))
                assert stream.read() == b""
            expect_success(school, waits=[1, 1], timeout=60)
        finally:
            school.kill()
    for path, contents in {**copy, **master}.items():
        with open(b"copy-folder/" + path, "rb") as file:
            assert file.read() == contents


def check_folders():
    master = {b"a/%03d" % n: rng.randbytes(BLOCK + 9) for n in range(300)}
    master.update({b"a.empty": b"", b"a.txt": b"tiny", b"\xff": b"last"})
    copy = {**master, b"a/100": master[b"a/100"][:-1], b"a/200": master[b"a/200"] + b"x", b"own": b"mine"}
    copy[b"a/250"] = damaged(copy[b"a/250"], [0])
    del copy[b"a.empty"], copy[b"a/000"]

    # Block 0 is a.txt, and then each file has two.
    blocks = [block for path in sorted(master) for block in blocks_of(master[path])]
    runs = [(1, 2), (202, 1), (402, 1), (501, 1)]
    wanted = [struct.pack(">I", first) + b"".join(blocks[first : first + count]) for first, count in runs]
    due = contents_check(master) + encode_flags([block == copy[b"a/250"][:BLOCK] for block in comparable(copy, master)])
    check_folder_server(master, copy, due, wanted)
    check_folder_school(master, copy, due, wanted)


if __name__ == "__main__":
    library = rng.randbytes(1500 * BLOCK - 7)
    check_server(library)
    check_school(library)
    check_folders()
