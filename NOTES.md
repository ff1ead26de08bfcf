# Notes

## Open questions about the spec
- Should a path that begins with `;`, or with a joiner and a comment's mark, be refused? The ticket
  on slips refuses that only in a bug. So `;dom/a.html [ Skip ]` is an entry for `;dom/a.html`, and
  is reported as vanished. It decides nothing, unless the inventory has a test of that very name.

## Rules that must always hold
With `--only`, rules 2 to 4 are about the folder's entries and tests. The others stay about the whole
of the three files.
1. Removing the lines reported as redundant, all together or just some, leaves every test's
   expectation unchanged on every machine, and never brings a new conflict or never-run finding.
2. Whenever two entries decide a test on a real machine and expect different things, they're
   reported as a conflict. Entries with different paths are reported in no other case. Entries with
   the same path are reported exactly when it still covers a test, and they expect different things
   and match the same real machine. A machine is always named.
3. An entry is reported as vanished exactly when it covers no test in the inventory.
4. A test that some machine runs is never reported as never run, and one that separate skips have
   disabled everywhere always is.
5. A mistyped line is refused, with its place. It's never passed over, or called redundant.
6. Every machine in the machines file is audited, or else the file is refused.
7. A list that was accepted before there were patterns gets the same report as it did then, unless
   rule 12 refuses it.
8. With `--only`, every conflict over a test in the folder is reported, and so is every test there
   that separate skips have disabled.
9. No test outside the folder is reported as never run or skipped, or is named as the test that two
   entries both decide.
10. Without `--only`, every report is as it was before there was such an option, unless rule 12
    refuses the list.
11. An entry that's commented out, by `#`, `//` or `;`, never decides a test, whatever unseen
    character comes before the mark.
12. A list that used to be accepted is refused only for a bug that doesn't begin with an ASCII letter
    or digit, or has an unseen character, for a condition with no tag, or for a test that's spelled
    as a folder. Any other keeps its report, with or without `--only`, and ordinary lists are no
    slower.

## Other rules that a user would notice
### Settled by the owner
- Entries follow Chromium's and WebKit's TestExpectations, and the other two files are plain lists,
  as README.md describes them.
- A narrower condition doesn't make an entry more specific. So `[ Mac ] a.html [ Pass ]` conflicts
  with `a.html [ Failure ]`.
- Where entries conflict, the checker picks no winner. It calls neither line redundant, and doesn't
  count the test as skipped on that machine.
- A skip with no condition is deliberate, and is listed only on request. Every other test that no
  machine runs is reported.
- A line isn't redundant if it could go only after another had, since someone may remove just some
  of the reported lines. The next run reports it.
- A typo that leaves a well-formed line can't be told from what was meant, so rule 5 doesn't cover
  it. A mistyped path is reported as vanished, and so is one that only looks like a test's, as when
  an accent is encoded another way.
- `a.html` doesn't cover its variants, such as `a.html?x=1`. If the inventory has only the variants,
  the entry is reported as vanished, and the first of them in byte order is named. So is
  `a.html/*`, which is refused only if `a.html` itself is a test. A pattern, or a path with a `?`, is
  never refused for that.
- The inventory may have a comment after a path, so it can't name a test with ` #` in it.
- A lone CR, U+0085, U+2028 or U+2029 is refused in any of the files, even in a comment. Programs
  disagree on whether those end a line, and lines are deleted by the report's numbers.
- A path with a character that can't be seen is refused: a tab or another control, a no-break space,
  a zero-width space, or a byte-order mark that isn't at the start of the file. Unassigned and
  private-use characters are refused too. Joiners and variation selectors are allowed.
- A supposed bug is refused if it's a test, a folder of tests, or the first word of a test's path.
  One such as `c*/2` is still taken for a bug, even if it would cover a test as a pattern.
- A path's characters are Unicode code points, so `é` counts once, or twice if its accent is a code
  point of its own.
- If a test has a `*` in its name, an entry that spells it out isn't the test's own where that `*` is
  a wildcard. It's a pattern like any other, and there's no way to escape a `*`.
- A test's variant begins at its first `?`, since a variant has no variants.
- With `--only`, a line isn't redundant if it changes nothing in the folder but does elsewhere. The
  redundant lines and their reasons are those of the whole report, so a line that's in a conflict
  only outside the folder gets no finding at all.
- With `--only`, a mistyped line stops the run even if it looks like another team's.

### The rest
- An entry gets at most one kind of finding: vanished, or else conflict, or else redundant.
- Results that only overlap, such as `[ Failure ]` and `[ Failure Pass ]`, still conflict.
- Two entries for one folder or pattern conflict even if more specific paths override them for all
  of today's tests.
- A conflict on one path names the first machine in the machines file that matches both, and counts
  the rest. One between different paths names the first test in byte order that both decide, then
  the first machine on which both decide it, and counts that test's other such machines.
- Conflicts of both kinds come in the order of their later lines, and then of their earlier ones.
- Of lines that repeat each other, the one that stays has the least specific path, then the most
  machines, then no condition, and then comes first. That also decides among skips that would each
  keep a test deliberate.
- Where several lines decide a test in a redundant line's place, its reason cites the first.
- A line isn't redundant if removing it would leave a test to a conflict.
- Redundancy is judged on today's tests and machines, and not on any that may be added.
- What follows a `?` in a path is a variant. Each variant is a test of its own, and its slashes don't
  make folders. So a folder with a `?` in its name can't have an entry, except as a pattern.
- A pattern's closing `/` is reported as `/*`, and a folder is reported without either.
- Two wildcards in a row are refused. `a.html?**` has only one, after a literal `*`.
- A vanished pattern with no `?` names the first test, in byte order, whose part before the `?` it
  matches.
- An entry with `Skip` or `WontFix` means `[ Skip ]` and is reported so, whatever is beside it.
  Other results are reported in the order `Pass Failure ImageOnlyFailure Timeout Crash Slow
  RetryOnFailure`, with any implied `Pass`.
- Every line of the inventory that's a folder is named, even a repeated one, and without its `./`.
  A line that's itself refused makes no folder of another.
- An unseen character in a word before the path is named by its code. So is a joiner or a variation
  selector that begins such a word, though a bug may have one further in.
- A leading `./` is dropped. A path that's absolute, or has `..`, `//` or a backslash, is refused,
  and so is such a pattern. `./` and `./*` are refused too. The message quotes the path as written.
- A test with a space in its path can be covered only through a folder or a pattern. An entry that
  spells it out is refused. A test that's listed twice counts once.
- Paths, tags and results are case-sensitive.
- A machines file with no machine is refused. An empty inventory isn't, and every entry has vanished.
- The files are read in the order inventory, machines, expectations. All the mistakes in the first
  bad one are shown, and nothing is audited. If it isn't UTF-8, only its first such line is shown.
- The folder of `--only` is checked after the three files. It may have a space in its name, though an
  entry can't. With a `*` or a `?` in its name it's refused, and so are `./` and `./*`.
- `--only '*'` is accepted even if the inventory is empty.
- With `--only`, the findings come in the same order as in the whole report.
- If the report's reader goes away, as `head` does, the run ends quietly with 141.
