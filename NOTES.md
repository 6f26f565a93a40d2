# Notes

## Open questions
There are none.

## Rules that must always hold
The first six hold for plain and spliced patches alike.

1. No step reads a block whose needed contents have already been overwritten.
2. Repeating the last unconfirmed step is harmless, even if the power failed partway through writing it.
3. A plan never uses more scratch blocks than the controller has.
4. Following the plan produces the new image exactly.
5. After a power cut at either end, the controller carries on from its first unconfirmed step, whatever datagrams were lost, repeated or late.
6. A controller is never told that it's finished unless its whole image has been verified.
7. Asking for splices never makes a download larger than plain BEGIN's, for the same images and layout. A download is the total size of the datagrams that answer a patch's FETCHes, when nothing is lost or repeated.
8. A session that began with plain BEGIN is never sent a SPLICE.
9. While an image is recalled, no controller is sent INSTALLED for it.
10. A controller that hadn't fetched any of a patch when its image was recalled, and still has its old image, is sent none of it while the recall lasts.
11. With `--new-sha256`, no new patch leads to any other image.

## Other rules

### Which patch a controller gets
- A new session resumes an unfinished patch, even if there's a newer image by then. The controller gets that one at its next check. The patch is only dropped if one of these is so:
  - The controller has been reflashed, as by cable. That is, it reports an image from the folder that the confirmed steps can't have left. The server can't see a reflash to an unknown image, or a change to the blocks past the image's end.
  - The controller already has the newest image.
  - The patch's image is recalled, no step is confirmed, and either the controller still reports its old image or the patch sends the whole image. Even a confirmed step that only wrote scratch keeps the patch.
  - The controller's layout has changed.
  - The patch has a SPLICE in it, even a confirmed one, and the controller sends plain BEGIN.
  - The patch is from an image to itself, and the newest image fits. Until that BEGIN, its own session can still VERIFY.
  - One of its images has left the folder, or the server now orders its steps differently.
- A new patch leads to the newest image, from what the flash then holds. The whole image is sent instead, with no splices, in three cases:
  - The controller's image isn't in the folder, or doesn't fit its layout.
  - The last patch was given up, at a step's third wrong checksum in a row or at a wrong SHA-256. The server never stops offering the whole image, so a controller with dead flash has to limit its own tries.
  - A recall has dropped a patch that sends the whole image.
- A controller that the newest image doesn't fit is never offered an older one. Its BEGIN is refused with reason 5, which leaves the saved patch as it is. So one that a recall would have dropped is resumed if the recall is lifted.
- A controller that asks for splices gets the plain patch, unless one with a SPLICE in it is a smaller download.

### Sessions
- A session belongs to the address and the port that sent its HELLO.
- A controller keeps a lasting "half patched" flag, from just before its first write until INSTALLED. While that's clear, it may run without reaching the server.
- While a patch's image is recalled and no step is confirmed, any FETCH in a session from before the server's latest start is refused with reason 2. A session dates from its HELLO, even if its BEGIN came after the start. A CONFIRM in such a session still counts, and its FETCHes are then answered.
- A VERIFY that would be answered INSTALLED for a recalled image is refused with reason 2, and logged as recalled. So is a copy of one that was answered before the recall.
- Either kind of BEGIN is answered within 5 seconds on the largest images, however repetitive, if it's the only request.

### Plans
- Each changed block of the new image is written once, and no other block of the image area is written. New contents are sent once, and copied to any other block that needs them.
- The new image's last block is filled up with 0xff. Blocks after it aren't erased.
- If the old image's last block is short, it's never moved or kept, unless the two images are the same. So it counts as changed even if both images end with the same bytes. A SPLICE may copy the bytes that it has.
- Scratch blocks take turns, to spread the wear.
- Plans are small, but not always the smallest. If the old image has several copies of a block, one is chosen as the source, and another might have avoided a circle.
- A spliced plan looks for shared runs of 32 bytes or more anywhere in the old image. It uses scratch to save bytes that are still needed, and sends fresh bytes where there's too little.
- A shared run isn't copied where that would cost as much as sending it. If the old image has it in many places, only the nearest few are tried, and part of it may be sent.

### What the server keeps
- Only the server keeps a patch's progress. If its data is lost, or restored from an older copy, controllers in mid-patch end up being sent the whole image.
- The server remembers 110,000 controllers. Past that it forgets the one whose session is oldest, among those with no saved patch. If 100,000 or more have one, it picks among those instead, so that 10,000 controllers can always be starting at once. A patch from an image to itself counts here, until it's verified.
- The count in an image file's line in the log is of the saved patches that lead to its bytes, until they're verified, given up or replaced. It includes one that the next BEGIN would drop, and leaves out a patch from an image to itself. Patches to bytes that no file has aren't logged.
- The fleet has four layouts at most, each with both kinds of boot loader. The cache has room for all of their plans, if blocks have 256 bytes or more: from every image, to the newest and to each one that an unfinished patch led to at the start. So a patch keeps its speed, whatever is released meanwhile.
- The cache always has room for 4,096 plans with 2,000,000 steps between them, where each copied or erased part of a SPLICE counts as one more step. If the patches in progress need more room than it has, the server makes plans again as it goes. That's right but up to 200 times slower, or about a second for each request on the hardest spliced plans.
