#!/usr/bin/env python3
"""A small Z39.50 client, to try the server with. Usage: client.py HOST:PORT QUERY...

A query is in prefix form, such as '@and @attr 1=4 bowl @not silver @set 1'. A term of several words
goes in quotes, as in '"sugar bowl"'. The queries run in one session, and their result sets are
named 1, 2 and so on.
"""
import io
import shlex
import socket
import sys

BIB1 = bytes.fromhex("2a8648ce130301")
OPERATORS = {"@and": 0x80, "@or": 0x81, "@not": 0x82}


def element(tag, *parts):
    """A tag is written as its bytes, so 0xbf30 is [48], constructed."""
    contents = b"".join(parts)
    length = bytes([len(contents)]) if len(contents) < 128 else b"\x83" + len(contents).to_bytes(3, "big")
    return tag.to_bytes((tag.bit_length() + 7) // 8, "big") + length + contents


def number(tag, value):
    return element(tag, value.to_bytes(value.bit_length() // 8 + 1, "big", signed=True))


def header(read):
    tag = read(1)
    if tag[0] & 0x1F == 0x1F:
        tag += read(1)
        while tag[-1] & 0x80:
            tag += read(1)
    form = read(1)[0]
    length = form if form < 128 else int.from_bytes(read(form - 128), "big")
    return int.from_bytes(tag, "big"), length


def children(contents):
    stream = io.BytesIO(contents)
    while stream.tell() < len(contents):
        tag, length = header(stream.read)
        yield tag, stream.read(length)


def at(contents, *tags):
    for tag in tags:
        contents = dict(children(contents))[tag]
    return contents


def int_at(contents, *tags):
    return int.from_bytes(at(contents, *tags), "big", signed=True)


def structure(words):
    word = next(words)
    if word in OPERATORS:
        return element(0xA1, structure(words), structure(words), element(0xBF2E, element(OPERATORS[word])))
    if word == "@set":
        return element(0xA0, element(0x9F1F, next(words).encode()))
    attributes = []
    while word == "@attr":
        kind, value = next(words).split("=")
        attributes.append(element(0x30, number(0x9F78, int(kind)), number(0x9F79, int(value))))
        word = next(words)
    return element(0xA0, element(0xBF66, element(0xBF2C, *attributes), element(0x9F2D, word.encode())))


class Refused(Exception):
    pass


def encode_query(query):
    try:
        words = iter(shlex.split(query))
        encoded = structure(words)
        if next(words, None) is None:
            return encoded
    except (StopIteration, ValueError):
        pass
    raise Refused(f"can't read the query {query!r}: operators come first, and a term of several words needs quotes")


def describe(diagnostic):
    return f"diagnostic {int_at(diagnostic, 0x02)} {at(diagnostic, 0x1A).decode()}".strip()


class Session:
    def __init__(self, host, port, preferred=1 << 16, exceptional=1 << 20, source=None):
        self.socket = socket.create_connection((host, port), timeout=60, source_address=source)
        self.input = self.socket.makefile("rb")
        proposal = element(0x83, b"\x05\xe0") + element(0x84, b"\x01\xc0\x02")
        reply = self.ask(element(0xB4, proposal, number(0x85, preferred), number(0x86, exceptional)))
        if at(reply, 0x8C) == b"\0":
            raise Refused("Init was rejected")

    def read(self, size):
        data = self.input.read(size)
        if len(data) < size:
            raise Refused("the server closed the connection")
        self.response_size += size
        return data

    def ask(self, request):
        self.socket.sendall(request)
        self.response_size = 0
        tag, length = header(self.read)
        reply = self.read(length)
        if tag == 0xBF30 and int_at(reply, 0x9F8153) != 0:
            raise Refused(at(reply, 0x83).decode())
        if 0xBF8102 in dict(children(reply)):
            raise Refused(describe(at(reply, 0xBF8102)))
        return reply

    def search(self, name, query):
        """Returns the hit count."""
        bounds = number(0x8D, 0) + number(0x8E, 1) + number(0x8F, 0)
        target = element(0x90, b"\xff") + element(0x91, name.encode()) + element(0xB2, element(0x9F69, b"Default"))
        rpn = element(0xA1, element(0x06, BIB1), encode_query(query))
        return int_at(self.ask(element(0xB6, bounds, target, element(0xB5, rpn))), 0x97)

    def present(self, name, start, count):
        """Returns the records, and the position to resume at, which is 0 at the end."""
        reply = self.ask(element(0xB8, element(0x9F1F, name.encode()), number(0x9E, start), number(0x9D, count)))
        records = []
        for _, item in children(dict(children(reply)).get(0xBC, b"")):
            [(kind, record)] = children(at(item, 0xA1))
            records.append(at(record, 0x28, 0xA0, 0x1B).decode() if kind == 0xA1 else describe(at(record, 0x30)))
        return records, int_at(reply, 0x99)

    def close(self):
        self.ask(element(0xBF30, number(0x9F8153, 0)))
        self.input.close()
        self.socket.close()


def main(address, *queries):
    host, port = address.rsplit(":", 1)
    session = Session(host, int(port))
    for name, query in enumerate(queries, 1):
        hits = session.search(str(name), query)
        print(f"set {name}: {hits} found\n")
        position = min(hits, 1)
        while position:
            records, position = session.present(str(name), position, 20)
            for record in records:
                print(record.rstrip(), end="\n\n")
    session.close()


if __name__ == "__main__":
    if len(sys.argv) < 3:
        sys.exit(__doc__)
    try:
        main(*sys.argv[1:])
    except (Refused, OSError) as reason:
        sys.exit(str(reason))
