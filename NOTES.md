# Notes

## Open questions
- **Who says who may read a file?** The spec names an ownership listing, so the listing does, and
  not the modes on the disk. A reader has to be allowed by the file's row and by the row of every
  folder above it. That's stricter than some file servers are, and errs toward holding.
- **What's personal?** The spec doesn't say. Here it's whatever the listing marks so, and whatever
  has the word "personal" or "private" in its name, unless the listing marks it as work.
- **Does "held" mean sealed?** Here it doesn't. Personal material goes to the sealed area, and work
  that nobody suitable may read stays where it is.

## Rules that must always hold
1. Nobody receives a file that they weren't already allowed to read.
2. Personal material goes only to the sealed holding area, and nothing else goes there.
3. Every file lands in exactly one packet, or is sealed, or stays held.
4. No successor is someone who has also left.
5. Nothing moves unless it was accepted, and no file is lost or overwritten, even by a crash.
6. A project stays with one person if any one of its people may read all of it.
