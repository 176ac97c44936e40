# Notes

## Rules that must always hold
"The last commit" is the last that finished. A commit writes its nodes before any label or
superblock.

1. No input is ever modified or replaced: not the damaged original, nor the POOL and DECISIONS of
   `resolve`. So even with `--replace`, a folder is refused if it holds an input, or if one of its
   three files is an input's only name, as through a second mount.
2. No mapping is invented. Each one that a repair restores is in a surviving node whose checksum, key
   range and generation numbers are valid. In `resolve`, a volume only gains a mapping that a volume
   sharing a chunk with it had at the same address, and that mapping is marked doubtful.
3. What's reported as recovered or empty is exactly what the pool held at its last commit. What comes
   from a leaf that isn't shown to have been in use then is doubtful, though age alone doesn't make it
   so. Wherever a commit was cut short, naming the one before it restores nothing that only the
   unfinished commit wrote. All this rests on a valid label or superblock being believed, on
   `--generation` being true, and on no generation having been written twice unseen.
4. If the last commit's blocks show that it was written twice, by the signs that README.md lists,
   nothing is called recovered or empty. An only child that surviving branches lead to from the named
   root is no such sign.
5. If every node of the named commit's trees survives, with any block of that generation, a cut in the
   next commit makes nothing doubtful or lost.
6. Every logical range of every volume is reported once, as recovered, empty, doubtful or lost.
7. No chunk ends up with two owners, unless they share it through a snapshot, and its reference count
   is the number of mappings to it. So none is free while a volume maps it.
8. `resolve` makes a new commit, so what the crew accepted or dropped is from then on what the pool
   held. Nothing else clears a mark. An address that was recovered or empty, or that no line covers,
   keeps its status and its mapping.
9. Every line of decisions acts on POOL as it was, so their order doesn't matter. If one is at fault,
   no file is saved.
10. New metadata never appears half written, or without its list of losses. No metadata, old or new,
    is left beside another run's reports.
11. Metadata is only replaced with `--replace`. A run that finishes leaves the same three files that
    it would in a new folder. One that's refused leaves FOLDER's files as they were, byte for byte,
    even if one of the three is locked.
12. Once a result is copied whole over the pool that it came from, nothing that the file held before
    makes a repair wrongly certain. With no further damage, every address keeps its status and
    mapping. README.md gives the limit, for a file that an earlier try lengthened.
13. Both commands make a few passes. A repair makes one over the whole file, one over the branches and
    two over the leaves, and it reads its scratch file twice. A stale leaf is read again for each gap
    that it fills.
14. Neither command keeps all the mappings, or a table of all the chunks, in memory. A repair keeps a
    few dozen bytes for each node and a bit for each slot of a leaf, and never the reports.

## Other rules

### Pools
- A pool has up to 504 volumes and snapshots, all of one size, and they're never deleted. Addresses,
  chunks, blocks and generations are 32-bit numbers. A snapshot shares its origin's chunks, but has
  its own nodes.
- Generated pools are different pools unless all their options are the same.
- A simulated pool that runs out of chunks refuses further writes, and `generate` says how many.
- `damage` counts each block that it strikes as destroyed, even one that was damaged already.
- If the file has blocks of several pools and no superblock, the repair refuses to guess. The crew
  chooses with `--pool-at`, and `--generation` is only compared with the chosen pool's blocks.

### The last commit
- If the disk dropped the last commit's writes to every label that's left, and all else of that commit
  is gone, the commit before it is taken for the last.
- If no block of the generation that `--generation` names survives, no range is certain.
- A repair without `--generation` sets nothing aside, but offers the generation before the newest if
  that would be accepted.
- Blocks that are set aside aren't counted as damaged or as another pool's. They supply no mapping, gap
  or snapshot, and neither confirm nor supersede a leaf.
- If the last commit is known, the pool has just that commit's volumes. So a snapshot that was set
  aside doesn't come back, even if some of its nodes are still there at a later repair. But if the last
  generation was written twice, the pool keeps every volume that left a trace, as either write may be
  the one that finished.
- If the last commits left no trace, a snapshot that they took is missing from the new metadata and
  from both reports. Their warning is `# no range is certain, and a later snapshot may be missing`.

### Rival claims
- A doubtful mapping loses its chunk if any surviving leaf, even one that's stale or set aside, shows
  that the chunk was allocated again later.
- If those leaves show that two owners held a chunk at the same time, which only a bug can cause,
  neither keeps it, even if one of them has since let it go. Mappings that have the same chunk, address
  and birth are taken for a volume and its snapshots.

### `resolve`
- It goes by POOL's superblock, and scans nothing else. So its generation is the next after that one,
  even if the file also has blocks of an unfinished commit.
- It doesn't read POOL's reference counts, so wrong or damaged ones are no reason to refuse.
- It reports a fault in POOL before one in DECISIONS, so it reads all of POOL before it refuses a line.
- Two volumes share a chunk if both map it in POOL, even doubtfully, and even if the same run drops
  it. Sharing with the same third volume isn't enough, and a volume with no mapping can't borrow. A
  line is refused for that even if it covers nothing lost.
- In DECISIONS, actions are in lower case, numbers may have leading zeros, a comment may hold any
  bytes, and a UTF-8 byte-order mark is ignored.

### Files
- No input may be a character device such as /dev/null, but DECISIONS may be a pipe.
- A read error, or a write to an input by someone else, stops `repair` or `resolve`. A write is only
  noticed if it changes the file's size or time. So copy a failing disk, or one that's in use, to a
  file first.
- The padding rounds POOL's length up to a whole block. It's valid blocks of the new generation, with
  labels in their usual places, so a repair doesn't count it as damaged.
- The old files stay until all three new ones are written in full, so the disk needs room for both.
  Then each old one is renamed to `.NAME.replaced~`, metadata first. If one can't be, the others are
  put back. Otherwise files with those three names are removed, and the new ones take their places,
  metadata last. A kill, a power cut or a disk error in those steps may leave no metadata, and reports
  of either run, or none.
- With `--replace` or without, anything but a plain file that has one of the three names is refused,
  even a pipe or a device.
- `--replace` also replaces a read-only file, and the new files don't inherit the old ones' owner or
  permissions. Another hard link to an old file keeps the old contents.
- A run that's refused may leave an empty folder.
