# Notes

## Open questions
- **Who may talk to the server?** SPEC.md has no keys or signatures, so the protocol has none. Its checksums catch accidents and not forgery, and anyone who can reach the port can speak for any controller. It's meant for a private network, or for a bootloader that checks the image's signature.
- **Does "copied locally" include code that moved by part of a block?** It's taken to mean whole blocks, at block boundaries. Anything else is sent as fresh bytes.
- **Who remembers how far a patch got?** The server does, since the controller has no room to spare.

## Rules that must always hold
1. No step reads a block whose needed contents have already been overwritten.
2. Repeating the last unconfirmed step is harmless, even if the power failed partway through writing it.
3. A plan never uses more scratch blocks than the controller has.
4. Following the plan produces the new image exactly.
5. After a power cut at either end, the controller carries on from its first unconfirmed step, whatever datagrams were lost, repeated or late.
6. A controller is never told that it's finished unless its whole image has been verified.
