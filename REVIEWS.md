# Reviews

## 2027-01-08, at 38d0416
**No bug was found.**

### What was tried
All of it went through the built server, with a controller written from PROTOCOL.md.
- About 3,100 drawn sets of five images (shifted, cut, rotated, shuffled, padded and repeated), in blocks of 1 to 4,096 bytes. All 94,000 undisturbed patches were exact and wrote each changed block once, and splices never cost more.
- The same sets with torn writes, replayed requests, and a kill before each drawn release, rollback or recall. Each BEGIN resumed or dropped its patch as NOTES.md says, no recalled image got INSTALLED, and every controller ended with the newest.
- 60 controllers at once through a recall and eight restarts, a stranger with a stolen token, junk of up to 65,507 bytes, the extreme layouts, and 235,000 serial numbers.
- Nine more hard pairs of 16 MiB images, on four layouts. The slowest BEGIN took 1.1 s.
- Odd options and file names, links, a pipe and an oversized image in the folder, two servers on one data folder, and each data file cut, changed or removed. The server either resumed at the right step or refused to start on the damaged data.
- README.md's two demos, which print what it shows.

### For the owner to decide
These follow the ticket or a gap that the notes name, but could hurt a user. Each was seen, and the worst is first. A to H are random blocks of 4,096 bytes. Unless a case says otherwise, the controller has v1 = A B C D, four image blocks and one scratch block. v2 = A E F G, v3 = A B C H, and big = A B C D E, which doesn't fit.

1. **A recall can stop a working heat pump, and the log doesn't show that it's stuck.** The controller sends BEGIN for v2, and waits until night. The server restarts with `--new big --recall v2`. The controller goes on in its old session, and is sent all of v2, though it had written nothing before the recall. VERIFY gets reason 2, and BEGIN gets reason 5, with its "half patched" flag set. No refusal with reason 5 is logged. Should one be, and should a recalled patch's first step be refused?
2. **A controller that's restored by cable can be wrecked again.** With a new image of B A C D, it confirms the first step, which writes scratch. A technician restores v1, and erases the scratch. The patch resumes, overwrites v1, and fails three checksums. The whole image then mends it. But if the newest is big by then, it gets reason 5 and has no image to run. Should a controller that reports the patch's old image start again from step 0?
3. **A recalled image can run if its patch has no steps,** as when a release only cuts off the old image's last blocks. With a new image of A B C, BEGIN gives step 0 of 0, and the controller records the new size. That image is then recalled, and VERIFY gets reason 2. But nothing was written, so the flag was never set. PROTOCOL.md lets the controller run the recalled image until its next patch, and with `--new big` there is none. Should recording a new size set the flag too?
4. **One start without `--recall` installs the bad image.** The controller sends BEGIN for v2, and is away while the server runs with `--new v3 --recall v2`. After a restart with only `--new v3`, it gets v2 and INSTALLED. The ticket asks for that. Should the server warn of it?
5. **Anyone on the network can cost a controller its patch.** A second sender with its serial number and another layout replaced its patch. So did 115,000 other serial numbers that each sent BEGIN: a controller five steps into a small splice of 256 KiB was forgotten, and downloaded 267,520 bytes. Both ended or restarted safely. The private network is settled, but controllers that send BEGIN and wait until night also count toward the 100,000. Is the fleet smaller than that?
6. **The 5 seconds for BEGIN hold for one request at a time.** Just after a start, twelve BEGIN_SPLICINGs together, from three hard 16 MiB images on four layouts, took up to 7.8 s. Twenty-four from six shifted and edited ones took up to 3.4 s. Is that soon enough for the boot loaders?

## 2027-01-08, at 65aad06
**One bug was found.** It's a slowdown, and takes a newest image that's far smaller than the one before. No answer was wrong.

### The bug: after a recall to a small image, two minutes of patching would take 65 hours
**Input.** bad is 16 MiB of random bytes, and rescue is 256 KiB of others. Ten old images, o0 to o9, are bad without its 10 to 19 bytes at offset 5,000. Ten controllers have one each, all on one layout: 65,536 image blocks of 256 bytes, and one scratch block. With `--new bad`, each sends BEGIN_SPLICING and confirms some steps. The server restarts with `--new rescue --recall bad`, and all ten carry on at once.

**The right answer.** They finish their patches as quickly as before the restart, when they did about 11,000 steps a second between them. NOTES.md says that the cache has room for both kinds of plan from every image on four layouts, and only allows a slowdown if the patches in progress need more. These are one kind of plan, from ten images, on one layout.

**What it did.** They did 5.6 steps a second, timed over about 16 s. At that rate their 1.3 million steps take 65 hours, and no heat pump may run until its patch ends. Another controller's HELLO took 2.5 s, where it had taken 1 ms. It's as slow with `--new rescue` and no recall. It runs at full speed if the newest image has 1 MiB or 16 MiB.

### What was tried
All of it went through the built server, with a new controller, where the last review hadn't looked.
- Real compiled programs of 6 MB, and reordered code, with 0 to 2,000 scratch blocks. Also 80 pairs of padded, periodic, tabular, twin-bank and other images, on eight layouts. Every patch was exact.
- Upgrades in mid-patch from three older builds (1335def, 994b102 and 567c57c), going back to each, and then a recall. They did as README.md says.
- 10,000 controllers, 150 requests at a time, through eight releases and rollbacks, with 76 kills and SIGTERMs while busy. In 2.6 million requests, no confirmation was lost. Between rounds, memory was at most 15 MiB, and the data under 7 MiB.
- 320 plans at once, from 40 compiled images on four layouts. They stayed quick, in 610 MiB.
- Writes that fail for a while, and the data folder removed or swapped for a copy while in use. The server answered reason 1, though after the swap it first took five more confirmations. Every controller ended with the right image.
- Dead scratch and image blocks, IPv6, a changed source port, the extreme serial numbers, a port in use, signals, and mistyped forms of `--recall`.

### For the owner to decide
Each was seen, and the worst is first. v1, v2 and v3 are as in the last review.

1. **A half-copied image is released like any other.** The new image's file had only 100,000 of its 262,154 bytes when the server started. A controller overwrote its good image with those, and got INSTALLED. The server logs nothing of its images at the start, not even a size. Should `--new` take the expected SHA-256?
2. **A recall misses, with no warning, if its file has been rebuilt.** latest is a copy of v2, and a controller confirms one step toward it. v2 is then overwritten with another build, and the server restarts with `--new v3 --recall v2`. The controller gets INSTALLED for the bad bytes, which latest still has. Should the server say at the start how many unfinished patches lead to each image, and which are recalled?
3. **A check that found nothing to do hides the next release.** With `--new v1`, a controller that has v1 gets step 0 of 0, and sends no VERIFY. After a restart with `--new v3`, each new session still gets 0 of 0. If it does send VERIFY, it gets INSTALLED for v1, and v3 only at the check after that. So a boot loader that skips VERIFY when there's no work, against PROTOCOL.md, is never updated. Do those that wait until night skip it? Should a patch from an image to itself count as begun?
4. **Splices wear a lone scratch block hard.** Ten bytes inserted in 16 MiB wrote it 4,095 times in blocks of 4,096 bytes, and 65,517 times in blocks of 256. One real rebuild of 6 MB wrote it 771 times, and the plain patch never. Flash is often rated for 10,000 erases. Should a plan have a limit?
5. **A controller has to keep its source port for a whole session.** A FETCH from the same host and another port gets reason 2. PROTOCOL.md only says "address". Should it say that this includes the port?
