# Reviews

## 2027-01-08, at de0f977 (after `--only`)
No wrong finding, exit code or panic was seen. There's one minor bug, in time and memory.

### Tried
- 4,000 random lists with patterns, variants, groups and nested or look-alike folders, each run whole
  and with `--only` on every folder (14,877 runs). All agreed with a new model on conflicts, vanished
  entries, skips, counts and exit codes, and the redundant lines were safe to delete.
- About 30 spellings and misuses of `--only`, and as many odd or mistyped entries.
- Byte-order marks, CR LF, UTF-16, a link, pipes, swapped files, a list cut short, each file doubled,
  the report fed back in, and a full or closed output.
- 200,000 tests with 20,000 patterns, 20,000 copies of a line, 300 lines on the outermost folders,
  or 1,000 machines. Each took under 4 seconds, as did an inventory of two million tests.

### Bugs
**1. Overlapping patterns that agree take ten times the memory that README.md allows.** This writes
100 patterns, 60 machines and 200,000 tests, each of which matches 50 of the patterns:

    import random
    random.seed(1)
    words, oses = [f"w{i:02}" for i in range(100)], [f"O{i}" for i in range(30)]
    def save(name, lines): open(name, "w").write("\n".join(lines))
    save("tests", ["dom/" + "-".join(random.sample(words, 50)) for _ in range(200000)])
    save("machines", ["dimension os = " + " ".join(oses), "dimension build = R D"]
         + [f"machine {o}{b} = {o} {b}" for o in oses for b in "RD"])
    save("list", [(f"[ O{i % 30} ] " if i < 75 else "") + f"*{w}* [ Failure ]"
                  for i, w in enumerate(words)])

Then run `tmp/main list --tests tests --machines machines`.
- Right: "3 to 7 seconds and up to 200 MB where every test matches ten to a hundred" patterns, as
  README.md says. The ticket on wildcards asked for "a few seconds at most".
- Seen: 10 to 13 seconds and 1.9 GB. With 20 matches to a test it's 3 seconds and 530 MB, and with
  10 it's within the figures.

It's minor because few real lists would overlap so much. But it doesn't need such long names. On
browser-like paths, 20,000 entries with 100 broad patterns such as `*flex*` and `*m*e*`, all
`[ Failure ]` under various conditions, took 11 seconds and 1.6 GB, and as much memory with `--only`.

### For the owner to decide
Each of these was seen, and could hurt a user, but may be what's wanted.
- **A folder's spelling covers a test of that name.** `dom/a.html/* [ Failure ]`, a likely slip for
  `dom/a.html?*`, covers the test `dom/a.html` and isn't called vanished. A correct
  `dom/a.html [ Failure ]` after it is called redundant. `--only` refuses that spelling. Neither
  README.md nor NOTES.md mentions this.
- **An empty condition makes a skip deliberate.** `[ ] dom [ Skip ]`, as is left when a retired
  platform's tag is deleted, disables `dom` everywhere with "no problems". A test allows `[ ]` on
  purpose, but neither page mentions it.
- **A test with ` #` in its name can now lead to unsafe advice.** With `f/bug #12.html` and `f/a.html`
  in the inventory, `f/*.html [ Failure ]` is called redundant beside `f/a.html [ Crash ]`, though
  the first test needs it. Reading that test as `f/bug` was settled before there were patterns.
- **Some vanished entries are in no team's report.** `dmo/a.html` and `*/dom/gone.html` belong to no
  folder, so `--only dom` says "no problems". Somebody still has to run the whole check.
- **Another team's typo still fails the run.** `css/a.html [ Falure ]` stops `--only dom` with 2.
  That's an open question in NOTES.md, and is the kind of failure that the ticket complains of.
- **A team's line can conflict elsewhere unnoticed.** If `dom* [ Failure ]` and `*.js [ Crash ]` both
  decide only `domino/b.js`, then `--only dom` says "no problems", as the ticket asks.
- **An incomplete inventory or machines file makes needed lines look removable.** An empty inventory
  has every entry called vanished, and a missing Win machine has `[ Win ]` lines called redundant.
- **A path that begins with `[` is refused as malformed,** as in `[id]/a.html [ Crash ]`, even if it's
  a test. `./[id]/a.html` works, but nothing says so.

## 2027-01-08, at c27d9db (a second look at the same code)
There are three bugs. The first gives unsafe advice, and the other two are minor ones in time.

### Tried
- 4,800 random lists with non-ASCII paths, nested groups and three dimensions, run whole and with
  `--only` (11,828 runs). A new model agreed with every finding word for word: the test and machine
  that a conflict names, a redundant line's reason, a vanished path's variant, and a skip's lines.
  It took the choice of redundant lines from the program, and checked that they could all go.
- Rules 7 and 10 of NOTES.md, against builds of the older commits. Reports were identical to those
  from before `--only` on 4,800 lists, and from before patterns on 2,009 lists and 8,516 short paths.
- About 60 odd bug words, commented-out lines, invisible characters, inventories and machines files.
- Folders, link loops, odd file names, named pipes, a pipe that's silent for 70 seconds, and a full
  or closed standard error.
- 200,000 entries, 184,000 tests never run, folders 2,000 deep, parameterized test names, many
  wildcards, many conflicts, and 5,000 machines, which took 5.5 seconds and 2.4 GB.

### Bugs
Run each as `tmp/main list --tests tests --machines machines`.

**1. An invisible character brings a commented-out entry to life, and the real one is called
redundant.** Line 1 here has a no-break space before its `#`, as a paste from a web page can leave:

    printf 'dimension os = Mac Win\nmachine mac = Mac\nmachine win = Win\n' > machines
    printf 'dom/a.html\n' > tests
    printf '\302\240#crbug.com/1 dom/a.html [ Failure ]\n' > list
    printf 'crbug.com/2 dom/a.html [ Failure ]\n' >> list

- Right: refuse line 1, by rule 5 of NOTES.md, or take it as a comment and find no problems. The
  project has a test named "a hidden character anywhere in a file changes nothing, or its line is
  refused".
- Seen: `list:2: redundant: dom/a.html [ Failure ] repeats line 1`. Whoever follows that deletes the
  only entry that isn't commented out.

A zero-width space does the same, as does a byte-order mark where two files were joined. It can also
hide a never-run test. Put such a `#crbug.com/1 dom [ Skip ]` after `[ Mac ] dom [ Skip ]` and
`[ Win ] dom [ Skip ]`: both real skips are called redundant, and it reports "0 never run". The line
is rightly refused if there's a space after the `#`.

**2. Patterns that are made of the same few words or letters take up to 50 seconds.** No test here
matches more than one pattern, so this isn't the last review's case:

    import itertools
    def save(name, lines): open(name, "w").write("\n".join(lines))
    save("machines", ["dimension os = Mac"] + [f"machine m{i} = Mac" for i in range(60)])
    flags = "flipY alpha srgb mip cube depth stencil msaa blend clamp wrap lod".split()
    names = ["gpu/cts.html?" + "".join(f"{k}={v};" for k, v in zip(flags, values))
             for values in itertools.product(["false", "true"], repeat=12)][:4000]
    save("tests", [f"virtual/suite{s}/{n}size={z}"
                   for s in range(5) for n in names for z in range(10)])
    save("list", [f"virtual/*/{n}* [ Failure ]" for n in names[::2]])

A less likely list has a wildcard between each two characters, on the same machines:

    paths = [f"external/wpt/area{f % 40}/feature{f}/test-{t:03}.html"
             for f in range(2000) for t in range(100)]
    save("tests", paths)
    save("list", ["*".join(p) + " [ Failure ]" for p in paths[::100]])

- Right: "under a second" for 2,000 patterns, 200,000 tests and 60 machines, as README.md says. The
  ticket on wildcards said that "a pattern with dozens of wildcards mustn't stall a run".
- Seen: 6 seconds for the first, and 44 for the second, or 50 with conditions on its lines. One
  pattern of the second kind alone is quick.

**3. Many conflicts between two different paths take minutes, even with one test.** With those
machines again:

    save("tests", ["dom/a.svg"])
    save("list", ["dom [ Failure ]", "*.svg [ Crash ]"] * 500)

- Right: 250,000 conflicts in about a second. With `dom` in place of `*.svg`, as many take 0.7.
- Seen: no summary after 200 seconds, when it was stopped. Half the lines take 20 seconds.

Only a generated list that had gone wrong would be likely to repeat itself so much.

### For the owner to decide
Each of these was seen, and could hurt a user, but may be what's wanted.
- **Retiring a platform disables its own tests with no never-run finding.** With `dom [ Skip ]` and
  `[ Win7 ] dom/a.html [ Pass ]`, and no Win7 machine left, the skip counts as deliberate. The only
  finding is that line 2 "matches no machine". Once that's deleted, nothing shows that the test was
  meant to run.
- **A short folder's skip loses to a broad pattern.** Beside `*.html [ Slow ]`, `dom [ Skip ]` is
  called redundant if its tests are all `.html`, but `canvas [ Skip ]` holds, since its name is
  longer. The ticket on wildcards asks for that.
- **Another language's comment mark is taken as part of a bug.** A line that begins `//crbug.com/1`
  or `;crbug.com/1` is a live entry, and gives the same advice as in bug 1. By README.md, any word
  that ends in a slash and a number is a bug.
- **An empty list passes.** It gets "0 entries" and "no problems", and exits with 0. So does one pipe
  given as both the inventory and the list, so a broken script can look like a clean run.
- **A test whose path begins with `#` is left out of the inventory,** unless it's written as
  `./#a.html`. A `*` entry that only that test needs is then called redundant.
