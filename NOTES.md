# Notes

## Open questions
There are none.

The owner has settled these:
- The network is private, so there's no authentication.
- The server keeps the progress.
- The fleet has four layouts at most, each with both kinds of boot loader.
- A controller that the newest image doesn't fit is never offered an older one.
- A begun patch to an image that isn't recalled is finished first. A patch from an image to itself doesn't count as begun.
- A short last block is written once, even if both images end with the same bytes.
- A controller keeps a lasting "half patched" flag, from just before its first write until INSTALLED. While that's clear, it may run without reaching the server.
- Code that has shifted by part of a block is copied locally, if the controller asks for splices.
- A recall drops a whole-image patch with no step confirmed, and the newest image is then sent whole.
- The 5 seconds for BEGIN are for one request at a time.
- A session's address includes its port.

## Rules that must always hold
The first six hold for plain and spliced patches alike.

1. No step reads a block whose needed contents have already been overwritten.
2. Repeating the last unconfirmed step is harmless, even if the power failed partway through writing it.
3. A plan never uses more scratch blocks than the controller has.
4. Following the plan produces the new image exactly.
5. After a power cut at either end, the controller carries on from its first unconfirmed step, whatever datagrams were lost, repeated or late.
6. A controller is never told that it's finished unless its whole image has been verified.
7. Asking for splices never makes a download larger than plain BEGIN's, for the same images and layout. A download is the total size of the datagrams that answer a patch's FETCHes, when nothing is lost or repeated.
8. A session that began with plain BEGIN is never sent a SPLICE.
9. While an image is recalled, no controller is sent INSTALLED for it.
10. With no `--recall`, every answer is as it was before there were recalls, except that a patch from an image to itself gives way to the newest image.
11. A controller that hadn't fetched any of a patch when its image was recalled, and still has its old image, is sent none of it while the recall lasts.
12. With `--new-sha256`, no new patch leads to any other image.

## Other rules
- A controller whose image isn't in the folder is sent the whole new image, with no splices.
- So is one that gets a step's checksum wrong three times in a row, or whose final SHA-256 is wrong. The server never stops offering that, so a controller with dead flash has to limit its own tries.
- An unfinished patch is finished first, even if there's a newer image by then. The controller gets that one at its next check, or at once if the patch's image is recalled.
- A patch from an image to itself is replaced at a new session's BEGIN by one to the newest image. If that doesn't fit, it's treated like any other unfinished patch. Its own session can still VERIFY, and a full server still counts it as unfinished when choosing whom to forget.
- An unfinished patch is dropped if one of its images has left the folder, the controller's layout has changed, the server now orders it differently, or the controller already has the newest image. The next one starts from what the flash then holds.
- So is one that has a SPLICE in it, even a confirmed one, if the controller sends plain BEGIN. Either kind of BEGIN resumes a patch that has none.
- So is one whose controller has been reflashed, as by cable: that is, it reports an image from the folder that the confirmed steps can't have left. The server can't see a reflash to an unknown image, or a change to the blocks past the image's end. Then the patch resumes, a checksum or the SHA-256 fails, and the whole image is sent.
- A patch to a recalled image is dropped at a new session's BEGIN, if no step is confirmed and the controller still reports its old image. It's finished if any step is confirmed, even one that only wrote scratch.
- While a patch's image is recalled and no step is confirmed, any FETCH in a session from before the server's latest start is refused with reason 2. A session dates from its HELLO, even if its BEGIN came after the start. A CONFIRM in such a session still counts, and its FETCHes are then answered.
- A BEGIN that's refused with reason 5 is logged each time, with the controller's serial number. It leaves the saved patch as it is. So one that a recall would have dropped is resumed if the recall is lifted.
- A VERIFY that would be answered INSTALLED for a recalled image is refused with reason 2, and logged as recalled. So is a copy of one that was answered before the recall.
- An image is recalled by its bytes, under every name that it has, and only while `--recall` names it. Patches may still start from it.
- The count in an image file's line in the log is of the saved patches that lead to its bytes, until they're verified, given up or replaced. It includes one that the next BEGIN would drop, and leaves out a patch from an image to itself. Patches to bytes that no file has aren't logged.
- The new image's last block is filled up with 0xff. Blocks after it aren't erased.
- The old image's last block is never moved or kept if it's short, unless the two images are the same. A SPLICE may copy the bytes that it has.
- Each changed block of the new image is written once, and no other block of the image area is written.
- A spliced plan looks for shared runs of 32 bytes or more anywhere in the old image. It uses scratch to save bytes that are still needed, and sends fresh bytes where there's too little.
- A shared run isn't copied where that would cost as much as sending it. If the old image has it in many places, only the nearest few are tried, and part of it may be sent.
- A controller that asks for splices gets the plain patch, unless one with a SPLICE in it is a smaller download.
- Either kind of BEGIN is answered within 5 seconds on the largest images, however repetitive, if it's the only request. Other requests wait while a plan is made.
- New contents are sent once, and copied to any other block that needs them.
- Scratch blocks take turns, to spread the wear.
- Plans are small, but not always the smallest. If the old image has several copies of a block, one is chosen as the source, and another might have avoided a circle.
- If the server's data is lost, or restored from an older copy, controllers in mid-patch end up being sent the whole image.
- The server remembers 110,000 controllers. Past that it forgets the one whose session is oldest, among those with no unfinished patch. If 100,000 or more have one, it picks among those instead, so that 10,000 controllers can always be starting at once.
- The server's cache has room for both kinds of plan from every image on four layouts with blocks of 256 bytes or more, to the newest image and to each one that an unfinished patch led to at the start. So a patch keeps its speed, whatever is released meanwhile. There's always room for 4,096 plans with 2,000,000 steps between them, where each copied or erased part of a SPLICE counts as one more step. If the patches in progress need more, it makes plans again as it goes, which is right but up to 200 times slower, or about a second for each request on the hardest spliced plans.
- Images are read once, at the start. Hidden files and subfolders are ignored. The server doesn't start if an image is empty, too large, unreadable or a symbolic link, or if a recalled one isn't there or has the newest one's bytes.
