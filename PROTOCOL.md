# The protocol

A controller sends one request at a time, and sends it again until a reply with the same id arrives. It drops every other datagram. Numbers are unsigned and big-endian, and the sizes below are in bytes.

    request:  "HPP1"  kind:1  id:8  controller:8  fields  crc:4
    reply:    "HPP1"  kind:1  id:8                fields  crc:4

`controller` is the controller's serial number. Each new request needs an `id` that the controller hasn't used before, even before a power cut, so start from a random number. `crc` is the CRC-32 (as in zlib) of all that comes before it. The server doesn't answer a datagram that isn't exactly one request.

| Kind | Request | Fields | Reply |
|-|-|-|-|
| 01 | HELLO | | WELCOME |
| 02 | BEGIN | token:8 block_size:4 image_blocks:4 scratch_blocks:2 sha256:32 | PROGRESS |
| 03 | FETCH | token:8 step:4 offset:4 | MOVE, WRITE or SPLICE |
| 04 | CONFIRM | token:8 step:4 block_crc:4 | PROGRESS |
| 05 | VERIFY | token:8 sha256:32 | INSTALLED |
| 06 | BEGIN_SPLICING | as for BEGIN | PROGRESS |

| Kind | Reply | Fields |
|-|-|-|
| 81 | WELCOME | token:8 |
| 82 | PROGRESS | next_step:4 step_count:4 image_size:4 |
| 83 | MOVE | target:4 source:4 |
| 84 | WRITE | target:4, and up to 1,024 bytes of the block, from `offset` on |
| 85 | INSTALLED | |
| 86 | SPLICE | target:4, and one or more parts, which take up at most 1,024 bytes together |
| ff | REFUSED | reason:1 |

## What a controller does
Its flash is a row of blocks of one size. The image area comes first, from block 0, and the scratch blocks are numbered after it. It needs a boot loader outside those blocks, a record of its image's size, and a "half patched" flag that lasts through a power cut. It doesn't have to record its progress.

Each time it starts, or checks for an update, it does this:

1. It sends HELLO, and uses the token in every other request. A session belongs to the address that sent its HELLO, and **that includes the port,** so it keeps one source port throughout.
2. It sends BEGIN, with its layout and the SHA-256 of its image as it is now, even if that's half patched. If it can splice, it sends BEGIN_SPLICING instead.
3. While `next_step` is less than `step_count`, it sends FETCH for that step, with an offset of 0.
   - For MOVE, it copies block `source` over block `target`.
   - For WRITE, it fetches further offsets until it has the whole block, and writes that over `target`.
   - For SPLICE, it does the same with the bytes that the parts give.
   - It reads `target` back, and sends CONFIRM with the block's CRC-32.
4. It records `image_size`, and sends VERIFY with the SHA-256 of that many bytes.
5. On INSTALLED, it clears the flag.

**It sets the flag just before its first write, and mustn't run the image while that's set.** While the flag is clear, it may run the image without reaching the server.

**Once it has sent a step's CONFIRM, it mustn't write that step again in the same session.** The server may already have counted it.

A controller that's up to date gets a plan with no steps. That doesn't count as a begun patch: even if its VERIFY never arrives, a later session's BEGIN patches to the newest image, if that fits.

## Splices
A SPLICE puts a block together from bytes in the flash and fresh ones. It's only sent in a session that began with BEGIN_SPLICING, which may be sent MOVE and WRITE too.

| Part | Gives |
|-|-|
| `00 length:2 bytes` | These fresh bytes |
| `01 source:4 start:4 length:4` | Bytes from within block `source`, which may be scratch, and is never the target |
| `02 length:4` | That many bytes of 0xff |

No length is 0. The parts give the block's bytes in order from `offset`, which may be anywhere inside it, and never pass its end. The controller's next `offset` is the number of the block's bytes that it has so far. All of a step's replies are of one kind.

BEGIN_SPLICING never leads to a larger download than BEGIN would, and it's refused for the same reasons. Either of them resumes a patch that has no SPLICE in it. BEGIN drops one that has, and starts another from what the flash then holds.

## Recalls
The operator can recall an image. INSTALLED is never sent for it while it's recalled, and a controller needs nothing new to follow that. A patch to that image, plain or spliced, ends in one of two ways:

- If no step is confirmed, and the controller still has its old image, the next session's BEGIN drops the patch. It starts one from that image to the newest. A patch that sends the whole image is dropped whenever no step is confirmed, and the newest is sent whole.
- Any other patch is finished. A VERIFY that would have been answered INSTALLED is refused with reason 2, and so is each copy of it. The controller keeps its "half patched" flag, and starts again from HELLO. That session's BEGIN patches from the recalled image to the newest.

In both cases, BEGIN is refused with reason 5 if the newest image doesn't fit. A wrong checksum or SHA-256 is refused with reason 6, as in any patch.

Until a step of such a patch is confirmed, a session that was opened before the server's latest start has every FETCH refused with reason 2. So a controller that has been waiting since BEGIN starts again from HELLO, and that session's BEGIN decides. A CONFIRM in the old session still counts.

## Refusals
| Reason | Meaning | What the controller does |
|-|-|-|
| 1 | The server couldn't save a change | Waits, and sends the request again |
| 2 | The session has ended or is another address's, or its patch's image is recalled | Starts again from HELLO |
| 3 | The request is out of turn, or out of range | Starts again from HELLO |
| 4 | `block_size` isn't from 1 to 1,048,576, or `image_blocks` isn't from 1 to 65,536 | Gives up |
| 5 | The new image doesn't fit in the image area | Gives up |
| 6 | The checksum or the SHA-256 is wrong, which ends the session | Starts again from HELLO |
