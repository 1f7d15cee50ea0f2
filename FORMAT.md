# The saved format
This is version 1, which `save` writes. Later releases have to go on loading it.

## The envelope
Its numbers are little-endian.

| Offset | Size | What it is |
|-:|-:|-|
| 0 | 8 | The signature, `PATCHBLK` in ASCII. No command starts that way. |
| 8 | 4 | The version, 1. All that follows may differ in another version. |
| 12 | 8 | The size of the contents, n. |
| 20 | n | The contents. |
| 20 + n | 4 | The CRC-32 of all the bytes before it, as gzip and PNG work it out. |
