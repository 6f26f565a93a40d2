# Reviews

## 2027-01-08, at 38d0416
**No bug was found.**

### What was tried
All of it went through the built server, with a controller written from PROTOCOL.md.
- About 3,100 drawn sets of five images (shifted, cut, rotated, shuffled, padded and repeated), in blocks of 1 to 4,096 bytes. All 94,000 undisturbed patches were exact and wrote each changed block once, and splices never cost more.
- The same sets with torn writes, replayed requests, and a kill before each drawn release, rollback or recall. Each BEGIN resumed or dropped its patch as NOTES.md says, no recalled image got INSTALLED, and every controller ended with the newest.
- 60 controllers at once through a recall and eight restarts, a stranger with a stolen token, junk of up to 65,507 bytes, the extreme layouts, and 235,000 serial numbers.
- Nine more hard pairs of 16 MiB images, on four layouts. The slowest BEGIN took 1.1 s.
- Odd options and file names, links, a pipe and an oversized image in the folder, two servers on one data folder, and each data file cut, changed or removed. The server either resumed at the right step or refused to start on the damaged data.
- README.md's two demos, which print what it shows.

### For the owner to decide
These follow the ticket or a gap that the notes name, but could hurt a user. Each was seen, and the worst is first. A to H are random blocks of 4,096 bytes. Unless a case says otherwise, the controller has v1 = A B C D, four image blocks and one scratch block. v2 = A E F G, v3 = A B C H, and big = A B C D E, which doesn't fit.

1. **A recall can stop a working heat pump, and the log doesn't show that it's stuck.** The controller sends BEGIN for v2, and waits until night. The server restarts with `--new big --recall v2`. The controller goes on in its old session, and is sent all of v2, though it had written nothing before the recall. VERIFY gets reason 2, and BEGIN gets reason 5, with its "half patched" flag set. No refusal with reason 5 is logged. Should one be, and should a recalled patch's first step be refused?
2. **A controller that's restored by cable can be wrecked again.** With a new image of B A C D, it confirms the first step, which writes scratch. A technician restores v1, and erases the scratch. The patch resumes, overwrites v1, and fails three checksums. The whole image then mends it. But if the newest is big by then, it gets reason 5 and has no image to run. Should a controller that reports the patch's old image start again from step 0?
3. **A recalled image can run if its patch has no steps,** as when a release only cuts off the old image's last blocks. With a new image of A B C, BEGIN gives step 0 of 0, and the controller records the new size. That image is then recalled, and VERIFY gets reason 2. But nothing was written, so the flag was never set. PROTOCOL.md lets the controller run the recalled image until its next patch, and with `--new big` there is none. Should recording a new size set the flag too?
4. **One start without `--recall` installs the bad image.** The controller sends BEGIN for v2, and is away while the server runs with `--new v3 --recall v2`. After a restart with only `--new v3`, it gets v2 and INSTALLED. The ticket asks for that. Should the server warn of it?
5. **Anyone on the network can cost a controller its patch.** A second sender with its serial number and another layout replaced its patch. So did 115,000 other serial numbers that each sent BEGIN: a controller five steps into a small splice of 256 KiB was forgotten, and downloaded 267,520 bytes. Both ended or restarted safely. The private network is settled, but controllers that send BEGIN and wait until night also count toward the 100,000. Is the fleet smaller than that?
6. **The 5 seconds for BEGIN hold for one request at a time.** Just after a start, twelve BEGIN_SPLICINGs together, from three hard 16 MiB images on four layouts, took up to 7.8 s. Twenty-four from six shifted and edited ones took up to 3.4 s. Is that soon enough for the boot loaders?
