# Notes

## Open questions
- Should a root's only child be a sign that its generation was written twice? It spans its volume, and
  the superblock names another block, so by the letter of the ticket it is. But `generate` makes such
  pools, as with `--seed 17 --volumes 1 --snapshots 0 --size 4 --fanout 2 --generations 6 --requests 3`,
  and to doubt one that's whole would break rule 11. So for now it isn't, if surviving branches lead
  to it from the named root.

## Rules that must always hold
"The last commit" is the last that finished. A commit writes its nodes before any label or
superblock.

1. The damaged original is never modified, and nor are the POOL and DECISIONS of `resolve`.
2. No mapping is invented: each one that's restored is in a surviving node.
3. What's reported as recovered or empty is exactly what the pool held at its last commit. Anything
   that may be from an older generation is marked as doubtful. This rests on a valid label or
   superblock being believed, on `--generation` being true, and on no generation having been written
   twice unseen (rule 20). `resolve` makes a new commit: what the crew accepted or dropped is from
   then on what the pool held. Nothing else clears a mark.
4. Every logical range of every volume is reported once, as recovered, empty, doubtful or lost.
5. No chunk ends up with two owners, unless they share it through a snapshot, and its reference
   count is the number of mappings to it. So none is free while a volume maps it.
6. New metadata never appears half written, or without its list of losses. No metadata, old or new,
   is left beside another run's reports.
7. A repair uses only nodes whose checksum, key range and generation numbers are valid.
8. A repair makes a few passes: one over the whole file, one over the branches and two over the
   leaves, and it reads its scratch file twice. A stale leaf is read again for each gap that it
   fills.
9. A repair takes little memory. It keeps a few dozen bytes for each node and a bit for each slot
   of a leaf, but never the mappings, the reports or a table of all the chunks.
10. Wherever a commit was cut short, naming the one before it restores nothing that only the
    unfinished commit wrote. What's reported as recovered or empty is exactly what the pool held at
    the named commit.
11. If every node of the named commit's trees survives, with any block of that generation, the cut
    makes nothing doubtful or lost.
12. In `resolve`, an address that was recovered or empty, or that no line covers, keeps its status
    and its mapping.
13. A volume only gains a mapping that a volume sharing a chunk with it had at the same address, and
    that mapping is marked doubtful.
14. Every line of decisions acts on POOL as it was, so their order doesn't matter. If one is at
    fault, no file is saved.
15. `resolve` makes a few passes, and never keeps all the mappings or a table of all the chunks.
16. Without `--replace`, no metadata is replaced.
17. A run that's refused leaves FOLDER's files as they were, byte for byte, even if one of the three
    is locked.
18. A run that finishes leaves the same three files that it would in a new folder.
19. Once a result is copied whole over the pool that it came from, nothing that the file held before
    makes a repair wrongly certain. With no further damage, every address keeps its status and
    mapping. README.md gives the limit, for a file that an earlier try lengthened.
20. If the last commit's blocks show that it was written twice, by the signs that README.md lists,
    nothing is called recovered or empty.

## Other rules
- The format is the program's own (src/block.stet). It doesn't read Linux's dm-thin metadata.
- "An older generation" means a node that isn't shown to have been in use at the last commit. Its
  age alone doesn't make a mapping doubtful.
- A doubtful mapping stays live in the new metadata, with its mark, though it may show another
  volume's data.
- The chunks of lost mappings stay free. README.md has to warn the crew that writing to the repaired
  pool may overwrite that data.
- A valid label is believed. If the disk dropped the last commit's writes to every label that's
  left, and all else of that commit is gone, the commit before it is taken for the last.
- A pool has up to 504 volumes and snapshots, all of one size, and they're never deleted. Addresses,
  chunks, blocks and generations are 32-bit numbers. A snapshot shares its origin's chunks, but has
  its own nodes.
- Only the superblock or a label (blocks 1, 4, 16, 64…) shows which commit was the last. If none
  of the newest generation survives, no range is certain, unless the crew names the last commit with
  `--generation`. That's taken on trust. If no block of that generation survives, no range is
  certain either.
- `--generation G` may be lower than the chosen pool's newest block only if that's of G+1, no label
  or superblock of G+1 survives, and some older block does. Any other lower number is refused. A
  repair without `--generation` sets nothing aside, but offers G if it would be accepted.
- The blocks of G+1 are then set aside, and aren't counted as damaged or as another pool's. They
  supply no mapping, gap or snapshot, and neither confirm nor supersede a leaf. Their leaves still
  count when rival claims are settled, as stale leaves do. The new metadata is generation G+2.
- If a label or the superblock of the chosen pool's newest generation survives, `--generation` may be
  at most one higher. Otherwise it may be any higher number.
- If the last commit is known, the pool has just that commit's volumes. So a snapshot that was set
  aside doesn't come back, even if some of its nodes are still there at a later repair.
- If the last generation was written twice, the pool keeps every volume that left a trace, as either
  write may be the one that finished.
- New metadata is padded to POOL's length, rounded up to a whole block. The padding is valid blocks of
  the new generation, with labels in their usual places, so a repair doesn't count it as damaged.
- If the last commits left no trace, a snapshot that they took is missing from the new metadata and
  from both reports. So whenever the summary says that no range is certain, both reports have the
  second line `# no range is certain, and a later snapshot may be missing`. The new metadata doesn't
  keep that warning, so a repair of it doesn't repeat it.
- If the file has blocks of several pools and no superblock, the repair refuses to guess. The crew
  chooses with `--pool-at`.
- A doubtful mapping loses its chunk if any surviving leaf, even a stale one, shows that the chunk
  was allocated again later.
- If the surviving leaves show that two owners held a chunk at the same time, which only a bug can
  cause, neither keeps it, even if one of them has since let it go. Mappings that have the same
  chunk, address and birth are taken for a volume and its snapshots.
- `generate` and `damage` replace no file, unless another program puts it there in the instant
  between the last look at its name and the rename.
- The old files stay until all three new ones are written in full, so the disk needs room for both.
  Then each old one is renamed to `.NAME.replaced~`, metadata first. If one can't be, the others are
  put back. Otherwise files with those three names are removed, and the new ones take their places,
  metadata last. A kill, a power cut or a disk error in those steps may leave no metadata, and reports
  of either run, or none.
- `--replace` also replaces a read-only file, and the new files don't inherit the old ones' owner or
  permissions. Another hard link to an old file keeps the old contents. A pipe or a device with one
  of the three names is refused.
- A repair refuses an output folder that holds the original, even with `--replace` (rule 1). Without
  that option, it does replace losses.txt and ranges.txt if the folder has no metadata yet, but it
  stops if either is a symbolic link.
- It also refuses if one of the three names is the original's only name, as through a second mount.
- A read error, or a write to the original by someone else, stops a repair. A write is only noticed
  if it changes the file's size or time. So copy a failing disk, or one that's in use, to a file
  first.
- `resolve` has those last three rules too, for both POOL and DECISIONS. Neither may be a character
  device such as /dev/null, but DECISIONS may be a pipe.
- `resolve` reports a fault in POOL before one in DECISIONS, so it reads all of POOL before it
  refuses a line. Like a repair, it may leave an empty folder when it refuses.
- `resolve` doesn't read POOL's reference counts, so wrong or damaged ones are no reason to refuse.
- Two volumes share a chunk if both map it in POOL, even doubtfully, and even if the same run drops
  it. Sharing with the same third volume isn't enough, and a volume with no mapping can't borrow. A
  line is refused for that even if it covers nothing lost.
- `resolve` goes by POOL's superblock, and scans nothing else. So its generation is the next after
  that one, even if the file also has blocks of an unfinished commit.
- In DECISIONS, actions are in lower case, numbers may have leading zeros, a comment may hold any
  bytes, and a UTF-8 byte-order mark is ignored.
- Generated pools are different pools unless all their options are the same.
- `damage` counts each block that it strikes as destroyed, even one that was damaged already.
- A simulated pool that runs out of chunks refuses further writes, and `generate` says how many.
