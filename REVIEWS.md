# Reviews

## 2027-01-08, at de0f977 (after `--only`)
No wrong finding, exit code or panic was seen. There's one minor bug, in time and memory.

### Tried
- 4,000 random lists with patterns, variants, groups and nested or look-alike folders, each run whole
  and with `--only` on every folder (14,877 runs). All agreed with a new model on conflicts, vanished
  entries, skips, counts and exit codes, and the redundant lines were safe to delete.
- About 30 spellings and misuses of `--only`, and as many odd or mistyped entries.
- Byte-order marks, CR LF, UTF-16, a link, pipes, swapped files, a list cut short, each file doubled,
  the report fed back in, and a full or closed output.
- 200,000 tests with 20,000 patterns, 20,000 copies of a line, 300 lines on the outermost folders,
  or 1,000 machines. Each took under 4 seconds, as did an inventory of two million tests.

### Bugs
**1. Overlapping patterns that agree take ten times the memory that README.md allows.** This writes
100 patterns, 60 machines and 200,000 tests, each of which matches 50 of the patterns:

    import random
    random.seed(1)
    words, oses = [f"w{i:02}" for i in range(100)], [f"O{i}" for i in range(30)]
    def save(name, lines): open(name, "w").write("\n".join(lines))
    save("tests", ["dom/" + "-".join(random.sample(words, 50)) for _ in range(200000)])
    save("machines", ["dimension os = " + " ".join(oses), "dimension build = R D"]
         + [f"machine {o}{b} = {o} {b}" for o in oses for b in "RD"])
    save("list", [(f"[ O{i % 30} ] " if i < 75 else "") + f"*{w}* [ Failure ]"
                  for i, w in enumerate(words)])

Then run `tmp/main list --tests tests --machines machines`.
- Right: "3 to 7 seconds and up to 200 MB where every test matches ten to a hundred" patterns, as
  README.md says. The ticket on wildcards asked for "a few seconds at most".
- Seen: 10 to 13 seconds and 1.9 GB. With 20 matches to a test it's 3 seconds and 530 MB, and with
  10 it's within the figures.

It's minor because few real lists would overlap so much. But it doesn't need such long names. On
browser-like paths, 20,000 entries with 100 broad patterns such as `*flex*` and `*m*e*`, all
`[ Failure ]` under various conditions, took 11 seconds and 1.6 GB, and as much memory with `--only`.

### For the owner to decide
Each of these was seen, and could hurt a user, but may be what's wanted.
- **A folder's spelling covers a test of that name.** `dom/a.html/* [ Failure ]`, a likely slip for
  `dom/a.html?*`, covers the test `dom/a.html` and isn't called vanished. A correct
  `dom/a.html [ Failure ]` after it is called redundant. `--only` refuses that spelling. Neither
  README.md nor NOTES.md mentions this.
- **An empty condition makes a skip deliberate.** `[ ] dom [ Skip ]`, as is left when a retired
  platform's tag is deleted, disables `dom` everywhere with "no problems". A test allows `[ ]` on
  purpose, but neither page mentions it.
- **A test with ` #` in its name can now lead to unsafe advice.** With `f/bug #12.html` and `f/a.html`
  in the inventory, `f/*.html [ Failure ]` is called redundant beside `f/a.html [ Crash ]`, though
  the first test needs it. Reading that test as `f/bug` was settled before there were patterns.
- **Some vanished entries are in no team's report.** `dmo/a.html` and `*/dom/gone.html` belong to no
  folder, so `--only dom` says "no problems". Somebody still has to run the whole check.
- **Another team's typo still fails the run.** `css/a.html [ Falure ]` stops `--only dom` with 2.
  That's an open question in NOTES.md, and is the kind of failure that the ticket complains of.
- **A team's line can conflict elsewhere unnoticed.** If `dom* [ Failure ]` and `*.js [ Crash ]` both
  decide only `domino/b.js`, then `--only dom` says "no problems", as the ticket asks.
- **An incomplete inventory or machines file makes needed lines look removable.** An empty inventory
  has every entry called vanished, and a missing Win machine has `[ Win ]` lines called redundant.
- **A path that begins with `[` is refused as malformed,** as in `[id]/a.html [ Crash ]`, even if it's
  a test. `./[id]/a.html` works, but nothing says so.
