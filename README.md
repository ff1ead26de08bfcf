# expectcheck

A browser team keeps a long list that says which tests fail, time out or are skipped on which
platforms, in the style of Chromium's and WebKit's TestExpectations. This command checks such a list
against the inventory of tests and the build machines. It reports entries that contradict each
other, entries for tests that have gone, lines that change nothing, and tests that no machine ever
runs. It only reads the three files, and changes nothing.

To build it and check the example, run these from the project's top folder:

    stet build
    cd example
    ../tmp/main TestExpectations --tests tests.txt --machines machines.txt

That prints:

    TestExpectations:2: conflict: dom/focus.html is [ Timeout ] here but [ Failure ] on line 1, and both match mac-dbg (Mac14 Debug)
    TestExpectations:5: vanished: no test is at or under dom/mutation-events.html
    TestExpectations:7: redundant: css/grid.html [ Pass Failure ] repeats line 6
    TestExpectations:8: redundant: css/flexbox.html [ Crash ] matches no machine
    TestExpectations:10: never run: media/seek.html is skipped on every machine, by lines 9 and 10
    Checked 10 entries, 6 tests and 4 machines: 1 conflict, 1 vanished, 2 redundant, 1 never run.

| Finding | Meaning |
|-|-|
| conflict | Two entries have the same path and different results, and a real machine matches both. Or their paths differ but are equally specific, and both decide some test on some machine, where they expect different things. A more specific line can settle that kind. |
| vanished | The entry's path covers no test in the inventory. An entry for `a.html` doesn't cover variants such as `a.html?x=1`, so if there are any, the first is named. |
| redundant | The line changes no expectation, and isn't needed to keep a skip deliberate. You can delete all of these, or any of them. Another run may then find more. |
| never run | Every machine skips the test. If a skip with no condition would do that alone, it's deliberate, and is listed only with `--all-skips`. |

Before you delete a line, be sure that the inventory and the machines file are complete. If a test
or a machine is missing, the lines that it needs will look vanished or redundant.

The command exits with 0 if it finds nothing, 1 if it finds something, 2 if the input or the command
line is wrong, and 3 if the report couldn't be written.

## Checking one folder
`--only FOLDER` checks just the tests in that folder, at any depth. Still in example/, run:

    ../tmp/main TestExpectations --tests tests.txt --machines machines.txt --only css

That prints:

    TestExpectations:7: redundant: css/grid.html [ Pass Failure ] repeats line 6
    TestExpectations:8: redundant: css/flexbox.html [ Crash ] matches no machine
    Checked 3 entries, 2 tests and 4 machines in css: 0 conflicts, 0 vanished, 2 redundant, 0 never run.

The folder is spelled as in an entry: `css`, `css/`, `css/*` or `./css`. `*` is the same as leaving
the option out. Anything but a folder with a test in it is refused with 2, and so is a second
`--only`.

The folder's entries are those that cover a test in it, and the vanished ones whose paths begin with
the folder and a slash. The summary counts those and the folder's tests, and the exit code goes by
what's reported.
- It reports the conflicts between the folder's entries. Different paths count only if both decide a
  test in the folder, and the first such test is named.
- It reports the folder's entries that are vanished or redundant. Both are judged on the whole
  inventory, so a line such as `*.svg` that another folder needs is neither.
- It reports the folder's tests that are never run, and with `--all-skips`, its deliberate skips.

Some vanished entries, such as `*.png`, are in no folder's report, so someone still has to run the
whole check. Even with `--only`, all three files are read, and a mistyped line anywhere is refused.

## The files
All three are UTF-8, with lines that end in LF or CR LF. Blank lines are ignored, and a word that
begins with `#` begins a comment. So a path that begins with `#` needs `./` before it, as in
`./#odd.html`. In an entry, so does a path that begins with `[`.

**The inventory** has one test's path on each line, such as `dom/focus.html`. It's refused if one
line's path is a folder of another's, so give `find` the option `-type f`. An empty folder can't be
told from a test, and counts as one. An inventory can't name a test with ` #` in it, since a comment
begins there: `f/bug #12.html` is read as `f/bug`.

**The machines file** declares tags by dimension, groups of one dimension's tags or groups, and
machines, each with exactly one tag of every dimension. Declare a name before you use it. Keep a
retired platform's tag in its dimension for as long as entries mention it.

    dimension os = Mac13 Mac14 Win7 Win11
    dimension build = Release Debug
    group Mac = Mac13 Mac14
    machine mac-dbg = Mac14 Debug

**The expectations** have an entry on each line. Its bugs and its condition are optional.

    crbug.com/101 [ Mac Win11 Debug ] dom/focus.html [ Failure Timeout ]

- A bug is a URL, `Bug(name)`, or a word that ends in a slash and a number. It begins with an ASCII
  letter or digit, so `//` and `;` can't pass for part of one. Like a path, it can't have an unseen
  character, such as a no-break space, a zero-width space or a byte-order mark. If the inventory has
  a test or a folder of that name, the line is refused. Write such a bug as `Bug(css/2)`.
- In a condition, tags of one dimension are alternatives, and different dimensions must all be met.
  The one above means a debug build on any Mac or on Win11. A condition with no tag is refused.
- A path is a test, a folder (`dom`, `dom/` or `dom/*`), `*` for every test, or a pattern. A test
  that's spelled as a folder, such as `dom/a.html/*`, is refused.
- In a pattern, `*` stands for any run of characters, even none, including `/` and `?`. It covers
  the tests whose whole path it matches: `dom/fo*`, `a.html?*`, `*.svg`, `virtual/*/dom/*`. After a
  `?`, only a final `*` is a wildcard. With no `?`, a closing `/` is short for `/*`. Two wildcards
  in a row are refused.
- The results come in any order. The outcomes are `Pass`, `Failure`, `ImageOnlyFailure`, `Timeout`
  and `Crash`. `Slow` and `RetryOnFailure` are part of what's expected too, and imply `Pass` if no
  outcome is beside them. They aren't inherited from a less specific line.
- `Skip`, also spelled `WontFix`, means that the test isn't run. Results beside it only record why.

Of the entries that cover a test and match a machine, the most specific decide. A test's own entry
is the most specific. Otherwise the path with more characters wins, not counting wildcards. A folder
counts with its closing slash, so `dom` has four, as `*.svg` does, and `*` has none. If no entry
applies, the test is expected to pass. The order of the lines doesn't matter.

## How long it takes
With 200,000 tests and 60 machines, a run takes about this long:

| The list | Time | Memory |
|-|-|-|
| 20,000 entries | a quarter of a second | 50 MB |
| The same, where 2,000 are patterns | under a second | 80 MB |
| 2,000 patterns that are made of the same few words, or have a wildcard between each two characters | under a second | 130 MB |
| 2,000 patterns whose beginnings nearly match every test, as long runs of 0 and 1 do | 3 seconds | 60 MB |
| 100 patterns, of which each test matches 50 | 3 to 6 seconds | 210 MB |
| The same, where they skip their tests or disagree | 4 to 7 seconds | 350 MB |

Conflicts add to that. 250,000 of them take under a second and 300 MB, on one path or between many.
With `--only`, a small folder takes about as long as a whole run, and one with every test takes up
to twice the time and memory.

## What's proved, and what's only tested
The proofs hold for any input, on runs that finish. They don't rule out a panic or a lack of memory.

These things are proved about reading the files:
- No line is passed over. Each is blank or a comment, or is read, or else its file is refused. Every
  machine in the machines file is audited.
- An unknown tag, group or result is refused, and so is an inventory in which one test is another's
  folder. Groups, conditions and results mean what this page says.
- A pattern covers exactly the tests that its wildcards can be filled in to spell, a folder's
  spelling covers only tests inside it, and a test's own entry is the most specific.

These are proved about the report, for the whole list or for the folder that `--only` names:
- Deleting the lines called redundant, all or some, changes no test's expectation on any machine,
  and brings no new conflict or never-run finding.
- No redundant line is missed. Deleting a line that isn't vanished, in a conflict anywhere or
  redundant would change an expectation or bring a never-run finding, either alone or along with
  some of the redundant ones.
- A line is reported as a conflict exactly when it hasn't vanished and conflicts with an earlier
  one. So whenever two entries decide a test on a real machine and disagree, the later one is
  reported.
- A line is called vanished exactly when it covers no test.
- Each test that no machine runs is reported once as never run, unless it's skipped deliberately. No
  other test is.
- A run whose report is written counts as clean exactly when it has none of those findings.

These parts are only tested:
- Tests check how a line is cut into its parts, which words are bugs, and that well-formed lines are
  accepted. They check that a commented-out entry decides nothing, and which characters are refused.
- They check how paths are spelled, which stars are wildcards, and how many characters count.
- They check that the audit gets the whole inventory and list, and no machines but the file's.
- They check the words of each refusal and finding, including the test, machine and other lines that
  it names, and that a line gets a finding for each of its conflicts. They also check the findings'
  order, the summary's counts, the printing and the exit codes' numbers.
- Scripts time the built program on large lists. Its memory was measured by hand.

Besides worked examples, the tests compare the whole command with a slow model on generated files,
and put mistakes into such files to see that they're refused.

The main claims are in src/checker.stet, src/audit.stet and src/main.stet, and src/precedence.stet
defines a test's expectation for them. The tests of the whole command are in src/command/, with a
file for each subject. `stet prove` checks the claims, and `stet test --scripts` runs all the tests.
