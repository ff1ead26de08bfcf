# Notes

## Rules that must always hold
1. Removing the lines reported as redundant, all together or just some, leaves every test's
   expectation unchanged on every machine, and never brings a new conflict or never-run finding.
2. Whenever two entries decide a test on a real machine and expect different things, they're
   reported as a conflict. Entries with different paths are reported in no other case. Entries with
   the same path are reported exactly when it still covers a test, and they expect different things
   and match the same real machine, even if more specific paths override them for every test. A
   machine is always named.
3. An entry is reported as vanished exactly when it covers no test in the inventory.
4. A test that some machine runs is never reported as never run, and one that separate skips have
   disabled everywhere always is.
5. A mistyped line is refused, with its place. It's never passed over, or called redundant. But a
   typo that leaves a well-formed line can't be told from what was meant. So a mistyped path is
   reported as vanished, as is one that only looks like a test's because an accent is encoded
   another way.
6. Every machine in the machines file is audited, or else the file is refused.
7. An entry that's commented out, by `#`, `//` or `;`, never decides a test, whatever unseen
   character comes before the mark. The limit is a mark that's joined to the path, with no bug
   before it: `;dom/a.html [ Skip ]` is an entry for `;dom/a.html`, and has vanished unless a test
   has that name. The same goes for a path that begins with a joiner and a mark.
8. With `--only`, rules 2 to 4 hold for the folder's entries and tests, and the others still hold
   for the whole of the three files. No test outside the folder is reported as never run or skipped,
   or is named as the test that two entries both decide.

## Other rules that a user would notice
### Reading the files
- The files are read in the order inventory, machines, expectations. All the mistakes in the first
  bad one are shown, and nothing is audited. If it isn't UTF-8, only its first such line is shown.
- A lone CR, U+0085, U+2028 or U+2029 is refused in any of the files, even in a comment. Programs
  disagree on whether those end a line, and lines are deleted by the report's numbers.
- A path or a bug with an unseen character is refused, and the character is named by its code. That
  means a tab or another control, a no-break space, a zero-width space, a byte-order mark that isn't
  at the start of the file, or an unassigned or private-use character. Joiners and variation
  selectors are allowed, except at the start of a word before the path.
- A supposed bug is also refused if it's the first word of a test's path. A word such as `c*/2` is
  still taken for a bug, even if it would cover a test as a pattern.
- Paths, tags and results are case-sensitive.
- A machines file with no machine is refused. An empty inventory isn't, and every entry has
  vanished.
- A test that's listed twice counts once. Every line of the inventory that's a folder is named, even
  a repeated one, and without its `./`. A line that's itself refused makes no folder of another.

### Paths
- A leading `./` is dropped. A path that's absolute, or has `..`, `//` or a backslash, is refused,
  and so is such a pattern. `./` and `./*` are refused too. The message quotes the path as written.
- What follows a path's first `?` is a variant. Each variant is a test of its own, has no variants,
  and its slashes don't make folders. So a folder with a `?` in its name can't have an entry, except
  as a pattern.
- `a.html/*` is refused as a test that's spelled as a folder only if `a.html` itself is a test. If
  it has only variants, the entry has vanished. A pattern, or a path with a `?`, is never refused
  for that.
- There's no way to escape a `*`. If a test has one in its name, an entry that spells it out is a
  pattern like any other where that `*` is a wildcard, and isn't the test's own. `a.html?**` has one
  wildcard, after a literal `*`.
- A test with a space in its path can be covered only through a folder or a pattern. An entry that
  spells it out is refused.
- A path's characters are Unicode code points, so `é` counts once, or twice if its accent is a code
  point of its own.

### Findings
- An entry gets at most one kind of finding: vanished, or else conflict, or else redundant.
- A narrower condition doesn't make an entry more specific. So `[ Mac ] a.html [ Pass ]` conflicts
  with `a.html [ Failure ]`.
- Results that only overlap, such as `[ Failure ]` and `[ Failure Pass ]`, still conflict.
- Where entries conflict, the checker picks no winner, and doesn't count the test as skipped on that
  machine.
- Redundancy is judged on today's tests and machines, and not on any that may be added. A line isn't
  redundant if it could go only after another had, since someone may remove just some of the
  reported lines.
- Of lines that repeat each other, the one that stays has the least specific path, then the most
  machines, then no condition, and then comes first. That also decides among skips that would each
  keep a test deliberate.

### The report
- A conflict on one path names the first machine in the machines file that matches both, and counts
  the rest. One between different paths names the first test in byte order that both decide, then
  the first machine on which both decide it, and counts that test's other such machines.
- Conflicts of both kinds come in the order of their later lines, and then of their earlier ones.
- The variant that a vanished entry names is the first in byte order. For a pattern with no `?`,
  that's the first test whose part before the `?` it matches.
- Where several lines decide a test in a redundant line's place, its reason cites the first.
- A pattern's closing `/` is reported as `/*`, and a folder is reported without either.
- An entry with `Skip` or `WontFix` is reported as `[ Skip ]`, whatever is beside it. Other results
  are reported in the order `Pass Failure ImageOnlyFailure Timeout Crash Slow RetryOnFailure`, with
  any implied `Pass`.
- If the report's reader goes away, as `head` does, the run ends quietly with 141.

### `--only`
- The folder is checked after the three files. It may have a space in its name, though an entry
  can't. With a `*` or a `?` in its name it's refused, and so are `./` and `./*`. `--only '*'` is
  accepted even if the inventory is empty.
- The findings come in the whole report's order, and a redundant line has the same reason as there.
  A line that's in a conflict only outside the folder gets no finding at all.
