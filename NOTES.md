# Notes

## Open questions
- **Who may talk to the server?** SPEC.md has no keys or signatures, so the protocol has none. Its checksums catch accidents and not forgery, and anyone who can reach the port can speak for any controller. One HELLO ends that controller's session, and each BEGIN with a new layout holds up the server for about 30 ms on a 16 MiB image. It's meant for a private network. A bootloader that checks the image's signature would stop forged firmware, but not those.
- **What should a half-patched controller get if the newest image doesn't fit it?** It finishes its patch if it can. But if that was dropped or given up, it's refused with reason 5 and has nothing to run, until the server is started with an image that fits. The server could offer it an older image instead, but doesn't know which are safe.
- **Should a faulty release be finished?** A controller that has only sent BEGIN for it still installs it after a newer one is out, and runs it until its next check. Removing the image from the folder prevents that, but costs each controller that has it a whole download.
- **May a controller run when it can't reach the server?** Only if it knows that it's not half patched, so it would have to record one flag from its first write until INSTALLED. PROTOCOL.md doesn't ask for that.
- **How many layouts does the fleet have?** It's taken to be four at most, which only matters for speed (see the cache, below).
- **Does "copied locally" include code that moved by part of a block?** It's taken to mean whole blocks, at block boundaries. Anything else is sent as fresh bytes.
- **Who remembers how far a patch got?** The server does, since the controller has no room to spare.

## Rules that must always hold
1. No step reads a block whose needed contents have already been overwritten.
2. Repeating the last unconfirmed step is harmless, even if the power failed partway through writing it.
3. A plan never uses more scratch blocks than the controller has.
4. Following the plan produces the new image exactly.
5. After a power cut at either end, the controller carries on from its first unconfirmed step, whatever datagrams were lost, repeated or late.
6. A controller is never told that it's finished unless its whole image has been verified.

## Other rules
- A controller whose image isn't in the folder is sent the whole new image.
- So is one that gets a step's checksum wrong three times in a row, or whose final SHA-256 is wrong. The server never stops offering that, so a controller with dead flash has to limit its own tries.
- An unfinished patch is finished first, even if there's a newer image by then. The controller gets that one at its next check.
- An unfinished patch is dropped if one of its images has left the folder, the controller's layout has changed, the server now orders it differently, or the controller already has the newest image. The next one starts from what the flash then holds.
- So is one whose controller has been reflashed, as by cable: that is, it reports an image from the folder that the confirmed steps can't have left. The server can't see a reflash to an unknown image, or a change to the blocks past the image's end. Then the patch resumes, a checksum or the SHA-256 fails, and the whole image is sent.
- The new image's last block is filled up with 0xff. Blocks after it aren't erased.
- The old image's last block is never copied or kept if it's short, unless the two images are the same.
- New contents are sent once, and copied to any other block that needs them.
- Circles take turns with the scratch blocks, to spread the wear.
- Plans are small, but not always the smallest. If the old image has several copies of a block, one is chosen as the source, and another might have avoided a circle.
- If the server's data is lost, or restored from an older copy, controllers in mid-patch end up being sent the whole image.
- The server remembers 110,000 controllers. Past that it forgets the one whose session is oldest, among those with no unfinished patch. If 100,000 or more have one, it picks among those instead, so that 10,000 controllers can always be starting at once.
- The server's cache has room for a plan from every image on four layouts with blocks of 256 bytes or more, and always for 4,096 plans with 2,000,000 steps between them. If the patches in progress need more, it makes plans again as it goes, which is right but up to 200 times slower.
- Images are read once, at the start. Hidden files and subfolders are ignored. The server doesn't start if an image is empty, too large, unreadable or a symbolic link.
