# Reviews

## 2027-01-09, of f8ed97f
No wrong answer, wrong line or lost file was found. The three bugs are in how a lesson is shown, and how long it gets.

**Tried**
- 72,000 random equations and inequalities, half with `--decimal`, against a separate reader that uses Python's fractions. They had stacked minus signs, mixed `/` and `÷`, and numbers of up to 200 bits. The 21,000 that divide by zero were refused. In the rest, every line, check and verdict agreed.
- Frames from eight films in Chromium, at rest and in flight, with turning signs, struck denominators, stacked fractions and the decimal step.
- Mistyped and pasted text, equations that look like options, bytes that aren't UTF-8, and bad options.
- `--out` through a link, onto a folder, over an old file after a refused equation, and from six runs at once. Also printing to a full or closed output.
- 30,000 terms, 2,000 different denominators, 3,000 factors, a decimal of 50,000 digits and deep parentheses.

**Bugs, worst first**
1. **Two pairs of opposites land on top of each other, and can't be read.**
   - Input: `tmp/main '3x + 5 - (5 + 3x) = x'`, step 2, at 10.7 seconds. `x + 3 - 3 - x = 0` does the same in step 1.
   - Right: `3x − 3x` and `+5 − 5` each meet in a clear place, in their own color, and fade. SPEC.md has students see where each term went, as does rule 5 of NOTES.md.
   - Seen: both pairs come to rest on one spot, and stay overprinted until they've faded. It looks something like `3x5 − 35x`, and the blue highlight hides nearly all of the orange one.
2. **"Write the decimals as fractions" skips a decimal, and then comes again.**
   - Input: `tmp/main --text '1.08(p - 2.50) = 54.27'`, or its film. `0.5(x + 0.2) = 1.5` does the same.
   - Right: one step, to `(27/25)(p − 5/2) = 5427/100`. NOTES.md says "A step acts everywhere that it fits", and makes no exception for decimals.
   - Seen: step 1 changes 2.50 and 54.27, and leaves `1.08(p − 5/2) = 5427/100`. Step 2 has the same headline, and changes 1.08.
   - Canceling breaks that rule too: `2(x + 1 - 1) + 3 - 3 = 4` cancels the ones in step 1, and the threes in step 3.
3. **Nested parentheses with a decimal multiplier take far longer than NOTES.md says.** Few teachers would type one this long.
   - Input: a loan with n monthly payments. For n = 3 it's `((x*1.005-200)*1.005-200)*1.005-200=0`, and for 60 it's what `python3 -c "print('('*59 + 'x' + '*1.005-200)'*59 + '*1.005-200=0')"` prints.
   - Right: by NOTES.md, twice the depth makes 4 times the film in 8 times as long, and it's 1,000 deep that's impractical. With 2 in place of 1.005, n = 60 takes 241 steps and half a second, for a film of 19 MB.
   - Seen: twice the depth makes about 7 times the film in about 16 times as long. With `--text`, n = 84 takes 100 seconds and 1.5 GB of memory.

     | n | steps | film | time |
     |-|-|-|-|
     | 12 | 185 | 6 MB | 0.1 s |
     | 24 | 653 | 36 MB | 0.8 s |
     | 48 | 2,453 | 271 MB | 13 s |
     | 60 | 3,785 | 527 MB | 31 s |

**For the owner to decide.** README.md or NOTES.md gives each of these as it is, so they aren't counted as bugs.
- `--decimal '1.07p = 50'` ends at `p = 5000/107`, and the lesson doesn't say why there's no decimal. Many problems about money end this way. It's the open question in NOTES.md.
- `1/2x = 4` gives 8, and `6 ÷ 2x = 3` gives 1. A teacher who meant to divide by 2x gets the answer to another problem, where `1/(2x) = 4` would be refused. The lesson's first line does show how it was read.

## 2027-01-09, second review, of c6cbdc3
One new bug was found: some ordinary equations can't be saved with `--out`. No wrong answer or lost file was found. The code hasn't changed since the review above, so its three bugs are still open.

**Tried**
- Equations that begin with a minus sign, with the options before and after them. Both `stet build` and `stet release` were used.
- 300 random films of school-sized equations and inequalities, opened as files in Chromium and measured in 33,000 frames. Nothing left the picture, no line jumped between scenes, and no numbers or letters overlapped at rest. The same measure does find bug 1 above.
- About 100 frames by eye, with opposite fractions, signs that spread, and both checks of an inequality.
- A film played in real time for three loops, two films in `<img>` tags, two pasted into one page, and one with its animation taken out. A film with 200 fractions opens in under 2 seconds.
- The captions of about 30 lessons, and where the caret points after `×`, `−`, `÷` and `≤`.

**Bug**
1. **`--out` fails with "access is denied" after an equation that begins like `-x` or `-(`.**
   - Input: `tmp/main '-x + 2 = 4' --out tmp/lesson.svg`, in a folder that can be written. `'-(x + 1) < 4'`, `'-[x + 1] = 4'` and `'--x = 4'` do the same, and so does `-o` or `--out=FILE`, with or without `--text`.
   - Right: it saves the lesson for x = −2, and exits with 0. README.md's first example has the arguments in this order, and NOTES.md makes an exception only for an equation that begins with `-o`.
   - Seen: it prints `algebra: "tmp/lesson.svg": access is denied`, exits with 3 and saves nothing. An older file of that name stays as it was. The message sends a teacher to look at the file's permissions, which are fine. The release does the same.
   - It happens for every letter but `o`, which gets its own message. The file is saved if `--out` comes before the equation, or if the equation begins with `-2x`, `- x` or `−x`.

**For the owner to decide.** Neither breaks what README.md or NOTES.md says, so they aren't counted as bugs.
- A fraction bar still runs through terms that aren't canceled, so they look crossed out. In `(x + 1)/2 = x/4`, step 2 turns `4 · (x + 1)/2` into `2(x + 1)`, and from 10.0 to 10.3 seconds the bar goes through all of `x + 1`. README.md's first example does it too. The last ticket asked to be rid of this look, but only named struck denominators, and NOTES.md has every other bar travel with its term.
- Two films can't be pasted into one web page as `<svg>` elements. With `2x+1=7` and then `5-2x>=11`, the second starts again when the first does, at 52 seconds, while its own check is still playing. Two scenes are then printed over each other, and can't be read. Two films in `<img>` tags keep their own time, and README.md only says to open the file.
