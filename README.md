# expectcheck

Audits a browser engine's list of known test failures against its test inventory and its build
machines. It only reads the three files, and changes nothing.

    stet build
    cd example
    ../tmp/main TestExpectations --tests tests.txt --machines machines.txt

That prints:

    TestExpectations:2: conflict: dom/focus.html is [ Timeout ] here but [ Failure ] on line 1, and both match mac-dbg (Mac14 Debug)
    TestExpectations:5: vanished: no test is at or under dom/mutation-events.html
    TestExpectations:7: redundant: css/grid.html [ Pass Failure ] repeats line 6
    TestExpectations:8: redundant: css/flexbox.html [ Crash ] matches no machine
    TestExpectations:10: never run: media/seek.html is skipped on every machine, by lines 9 and 10
    Checked 10 entries, 6 tests and 4 machines: 1 conflict, 1 vanished, 2 redundant, 1 never run.

| Finding | Meaning |
|-|-|
| conflict | Two entries have the same path and different results, and a real machine matches both. Or their paths differ but are equally specific, and both decide some test on some machine, where they expect different things. A more specific line can settle that kind. |
| vanished | The entry's path covers no test in the inventory. An entry for `a.html` doesn't cover variants such as `a.html?x=1`, so if there are any, the first is named. |
| redundant | The line changes no expectation, and isn't needed to keep a skip deliberate. Delete all of these, or any of them. Another run may then find more. |
| never run | Every machine skips the test. If a skip with no condition would do that alone, it's deliberate, and is listed only with `--all-skips`. |

It exits with 0 if it finds nothing, 1 if it finds something, 2 if the input or the command line is
wrong, and 3 if the report couldn't be written.

With 200,000 tests and 60 machines, a run takes about this long:

| The list | Time | Memory |
|-|-|-|
| 20,000 entries | a quarter of a second | 50 MB |
| The same, where 2,000 are patterns | under a second | 80 MB |
| 2,000 patterns that are made of the same few words, or have a wildcard between each two characters | under a second | 130 MB |
| 2,000 patterns whose beginnings nearly match every test, as long runs of 0 and 1 do | 3 seconds | 60 MB |
| 100 patterns, of which each test matches 50 | 3 to 6 seconds | 210 MB |
| The same, where they skip their tests or disagree | 4 to 7 seconds | 350 MB |

Conflicts add to that. 250,000 of them take under a second and 300 MB, on one path or between many.

## Checking one folder
`--only FOLDER` checks just the tests in that folder, at any depth. With `--only css`, the example
prints:

    TestExpectations:7: redundant: css/grid.html [ Pass Failure ] repeats line 6
    TestExpectations:8: redundant: css/flexbox.html [ Crash ] matches no machine
    Checked 3 entries, 2 tests and 4 machines in css: 0 conflicts, 0 vanished, 2 redundant, 0 never run.

The folder is spelled as in an entry: `css`, `css/`, `css/*` or `./css`. `*` is the same as leaving
the option out. Anything but a folder with a test in it is refused with 2, and so is a second
`--only`.

The folder's entries are those that cover a test in it, and the vanished ones whose paths begin with
the folder and a slash. The summary counts those and the folder's tests, and the exit code goes by
what's reported:
- The conflicts between the folder's entries. Different paths count only if both decide a test in the
  folder, and the first such test is named.
- The folder's entries that are vanished or redundant. Both are judged on the whole inventory, so a
  line such as `*.svg` that another folder needs is neither.
- The folder's tests that are never run, and with `--all-skips`, its deliberate skips.

All three files are still read and audited, so a mistyped line anywhere is refused. A small
folder takes about as long as a whole run, and one with every test up to twice the time and memory.

## The files
All three are UTF-8, with lines that end in LF or CR LF. Blank lines are ignored, and a word that
begins with `#` begins a comment.

**The inventory** has one test's path on each line, such as `dom/focus.html`. It's refused if one
line's path is a folder of another's, so give `find` the option `-type f`. An empty folder can't be
told from a test, and counts as one. An inventory can't name a test with ` #` in it, since a comment
begins there: `f/bug #12.html` is read as `f/bug`.

**The machines file** declares tags by dimension, groups of one dimension's tags or groups, and
machines, each with exactly one tag of every dimension. Declare a name before you use it. Keep a
retired platform's tag in its dimension for as long as entries mention it.

    dimension os = Mac13 Mac14 Win7 Win11
    dimension build = Release Debug
    group Mac = Mac13 Mac14
    machine mac-dbg = Mac14 Debug

**The expectations** have an entry on each line. Its bugs and its condition are optional.

    crbug.com/101 [ Mac Win11 Debug ] dom/focus.html [ Failure Timeout ]

- A bug is a URL, `Bug(name)`, or a word that ends in a slash and a number. It begins with an ASCII
  letter or digit, so `//` and `;` can't pass for part of one. Like a path, it can't have an unseen
  character, such as a no-break space, a zero-width space or a byte-order mark. If the inventory has
  a test or a folder of that name, the line is refused. Write such a bug as `Bug(css/2)`.
- In a condition, tags of one dimension are alternatives, and different dimensions must all be met.
  The one above means a debug build on any Mac or on Win11. A condition with no tag is refused.
- A path is a test, a folder (`dom`, `dom/` or `dom/*`), `*` for every test, or a pattern. A test
  that's spelled as a folder, such as `dom/a.html/*`, is refused.
- In a pattern, `*` stands for any run of characters, even none, including `/` and `?`. It covers
  the tests whose whole path it matches: `dom/fo*`, `a.html?*`, `*.svg`, `virtual/*/dom/*`. After a
  `?`, only a final `*` is a wildcard. With no `?`, a closing `/` is short for `/*`. Two wildcards
  in a row are refused.
- The results come in any order. The outcomes are `Pass`, `Failure`, `ImageOnlyFailure`, `Timeout`
  and `Crash`. `Slow` and `RetryOnFailure` are part of what's expected too, and imply `Pass` if no
  outcome is beside them. They aren't inherited from a less specific line.
- `Skip`, also spelled `WontFix`, means that the test isn't run. Results beside it only record why.

Of the entries that cover a test and match a machine, the most specific decide. A test's own entry
is the most specific. Otherwise the path with more characters wins, not counting wildcards. A folder
counts with its closing slash, so `dom` has four, as `*.svg` does, and `*` has none. If no entry
applies, the test is expected to pass. The order of the lines doesn't matter.

## What's proved, and what's tested
The proofs hold for any input, on runs that finish. They don't rule out a panic or a lack of memory.

**Reading.** It's proved that:
- No line of the three files is passed over. Each is blank or a comment, or is read, or else the
  file is refused. Each entry has its own line's number, and a refused list of expectations names
  exactly the lines that couldn't be read.
- Every machine in the machines file is handed to the audit, with its name and its tags, or else
  nothing is audited.
- In an inventory that's accepted, no test is a folder of another.
- An unknown tag, group or result is refused, even beside `Skip`. An entry with `Skip` or `WontFix`
  is a skip, and any other has just the results that it lists, and any implied `Pass`.
- A group stands for exactly the tags that its members do, and no later line changes that. Every
  machine has one tag of each dimension.
- A condition matches exactly the machines that meet it, as described above. An entry that has one
  applies only on machines that some word of it names, so an empty one never means every machine.
- A path that's spelled as a folder covers only tests inside that folder, and never one of its name.

These parts of reading are only tested:
- Cutting a line into its comment, bugs, condition, path and results, or into a declaration, and
  accepting every well-formed line.
- Which words are bugs, and that an entry that's commented out by `//`, `;`, or a `#` after an
  unseen character, covers no test.
- What a refusal says and quotes.
- The spellings of a path, which of its stars are wildcards, and how many of its characters count.
- Which line breaks and hidden characters are refused, and which lines are named as folders or as not
  UTF-8.
- That the audit gets no machines but the file's, and gets them in the file's order.

**Auditing.** For the entries, tests and machines that were read, it's proved that:
- A pattern covers exactly the tests that its wildcards can be filled in to spell.
- A test's own entry is more specific than any other path that covers the test.
- Removing the lines found redundant, all or some, changes no test's expectation on any machine, and
  brings no new conflict or never-run finding.
- No redundant line is missed. A line that's neither vanished, in a conflict nor redundant would
  change an expectation or bring a never-run finding if it were removed, alone or along with some of
  the redundant ones.
- Whenever two entries decide a test on a real machine and expect different things, they're found to
  conflict. Entries with different paths are found in no other case, and come with the first such
  test in byte order, and exactly that test's machines.
- Entries with the same path conflict exactly when it still covers a test, their results differ and
  a real machine matches both. They come with exactly those machines.
- Each conflicting pair is found once, in the order of the lines, with its machines in the order in
  which the audit got them.
- An entry is found vanished exactly when it covers no test.
- An entry is at most one of vanished, conflicting and redundant.
- The tests found to be skipped on every machine are exactly those that are, each with exactly the
  skips that decide it on some machine. One counts as deliberate exactly when it would stay disabled
  without the skips that have a condition.

**Narrowing to a folder.** It's proved that:
- `--only` accepts `*`, or a folder that has a test in it and no `*` or `?` in its name, and nothing
  else. The report is about the folder that was given.
- The folder's entries and conflicts are exactly those described under "Checking one folder".
- Each conflict is found once, in the order of the lines. One between different paths comes with the
  folder's first test that both decide, and exactly the machines on which they do.

**Reporting.** Each finding becomes a note, with a line number and a kind, and is then put into
words. Without `--only`, "the folder" here has every entry and every test. It's proved that:
- The lines called redundant are exactly the folder's entries that are redundant in the whole list.
  They can be deleted, all or some, without harm to any test in any folder.
- The lines called vanished are exactly the folder's entries that cover no test.
- A line has a conflict note exactly when it's the later line of one of the folder's conflicts. So
  whenever two entries decide a test in the folder and disagree, the later one is reported.
- Each of the folder's tests that no machine runs has exactly one "never run" note, unless it's
  skipped deliberately. No other test has one. Deliberate skips have notes only in the folder, and
  only with `--all-skips`.
- Once the input is read and the report written, the run counts as clean exactly when the folder has
  no conflict, no vanished or redundant entry, and no test that's disabled other than deliberately.

These parts of a run are only tested:
- Opening the inventory and the expectations, and handing them whole to the audit.
- That a line in conflict with several earlier ones gets a note for each.
- The report's words: the test, machine and other lines that a note names, the line at which a
  skipped test is reported, a redundant line's reason, a vanished path's variant, and the counts.
- Printing, and the exit codes' numbers.
- How long it takes. Its memory was measured by hand.
- That `--only` keeps the whole report's wording and order.
- That a list without patterns, or a run without `--only`, gets the same report as it did before that
  feature was added.

**The tests** have examples of all of those. Besides that, they:
- Run the whole command on generated machines and lists, with comments and blank lines, and compare
  what it prints with a slow model. They then delete the lines that it calls redundant, by their
  printed numbers and in every combination, and compare the expectations, the conflicts and the
  tests never run.
- Run each of those lists with `--only` on several folders, and compare what it prints with the model
  and with the whole report.
- Compare every short pattern with a model, on every short text.
- Mistype generated lists, and try slips of one character at each place in a few entries.
- Put hidden characters anywhere in generated lists and their inventory, and try words that could be
  either a bug or a path.
- Comment out each shape of entry with each mark, after each unseen character.
- Compare the folders and variants that are named in generated inventories with a model.
- Put bytes that aren't UTF-8 anywhere in each of the three files.
- Run the built program on 20,000 entries and 200,000 tests, with and without patterns, and
  with `--only`.
- Time it on many conflicts between paths, on patterns that overlap, and on patterns that are alike.

The main claims are on `parse_all` and `parse` in src/entry.stet, `parse` in src/inventory.stet,
`Fleet` and `parse` in src/fleet.stet, `run` in src/audit.stet, `parse` in src/folders.stet,
`narrow` in src/narrowing.stet, `notes_on` in src/report.stet and `run` in src/main.stet.
src/precedence.stet defines a test's expectation for them, and src/entry_path.stet what a path
covers.
