# expectcheck

Audits a browser engine's list of known test failures against its test inventory and its build
machines. It only reads the three files, and changes nothing.

    stet build
    cd example
    ../tmp/main TestExpectations --tests tests.txt --machines machines.txt

That prints:

    TestExpectations:2: conflict: dom/focus.html is [ Timeout ] here but [ Failure ] on line 1, and both match mac-dbg (Mac14 Debug)
    TestExpectations:5: vanished: no test is at or under dom/mutation-events.html
    TestExpectations:7: redundant: css/grid.html [ Pass Failure ] repeats line 6
    TestExpectations:8: redundant: css/flexbox.html [ Crash ] matches no machine
    TestExpectations:10: never run: media/seek.html is skipped on every machine, by lines 9 and 10
    Checked 10 entries, 6 tests and 4 machines: 1 conflict, 1 vanished, 2 redundant, 1 never run.

| Finding | Meaning |
|-|-|
| conflict | Two entries have the same path and different results, and a real machine matches both. |
| vanished | No test in the inventory is at or under the entry's path. |
| redundant | The line changes nothing. Delete all of these, or any of them. Another run may then find more. |
| never run | Every machine skips the test. If a skip with no condition would do that alone, it's deliberate, and is listed only with `--all-skips`. |

It exits with 0 if it finds nothing, 1 if it finds something, 2 if the input or the command line is
wrong, and 3 if the report couldn't be written. 20,000 entries, 200,000 tests and 60 machines take
about a quarter of a second and 80 MB.

## The files
All three are UTF-8, with lines that end in LF or CR LF. Blank lines are ignored, and a word that
begins with `#` begins a comment.

**The inventory** has one test's path on each line, such as `dom/focus.html`.

**The machines file** declares tags by dimension, groups of one dimension's tags or groups, and
machines, each with exactly one tag of every dimension. Declare a name before you use it. Keep a
retired platform's tag in its dimension for as long as entries mention it.

    dimension os = Mac13 Mac14 Win7 Win11
    dimension build = Release Debug
    group Mac = Mac13 Mac14
    machine mac-dbg = Mac14 Debug

**The expectations** have an entry on each line. Its bugs and its condition are optional.

    crbug.com/101 [ Mac Win11 Debug ] dom/focus.html [ Failure Timeout ]

- A bug is a URL, `Bug(name)`, or a word that ends in a slash and a number.
- In a condition, tags of one dimension are alternatives, and different dimensions must all be met.
  The one above means a debug build on any Mac or on Win11.
- A path is a test, a folder (`dom`, `dom/` or `dom/*`), or `*` for every test.
- The results are `Skip`, or any of `Pass`, `Failure`, `Timeout` and `Crash`, in any order.

Of the entries that cover a test and match a machine, those with the longest path decide. If there
are none, the test is expected to pass. The order of the lines doesn't matter.

## What's proved, and what's tested
For any entries, tests and machines, once they've been read, it's proved that:
- Removing the lines found redundant, all or some, changes no test's expectation on any machine.
- Every conflict found is between entries with the same path and different results, and comes with a
  real machine that matches both. Every such pair is found, unless its path has vanished.
- An entry is found vanished exactly when it covers no test.
- The tests found to be skipped on every machine are exactly those that are.

These are only tested, by examples, and the last three also against a slow model on generated lists:
- Reading the files and refusing mistakes, the report's words and reasons, and the exit codes.
- Which machines a condition matches.
- That no redundant line is missed.
- Which skips count as deliberate.

The claims are in src/audit.stet, and src/precedence.stet defines a test's expectation for them.
