# Prints a raw trace that has COUNT blocks of one access each, which mtrace never writes by itself.
# Usage: python3 tiny_blocks.py COUNT
import struct
import sys


def table_entry(value):
    for _ in range(8):
        value = (value >> 1) ^ (0x82F63B78 if value & 1 else 0)
    return value


TABLE = [table_entry(byte) for byte in range(256)]


def crc32c(checksum, data):
    register = checksum ^ 0xFFFFFFFF
    for byte in data:
        register = TABLE[(register ^ byte) & 0xFF] ^ (register >> 8)
    return register ^ 0xFFFFFFFF


record = struct.pack("<IQ", 40, 1000)
block = (struct.pack("<III", 1, len(record), crc32c(0, record)), record)
end = (bytes(12), b"")

trace = bytearray(b"MTRACE1R")
chain = crc32c(0, trace)
for fields, payload in [block] * int(sys.argv[1]) + [end]:
    chain = crc32c(chain, fields)
    trace += fields + struct.pack("<I", chain) + payload

sys.stdout.buffer.write(trace)
