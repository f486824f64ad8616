# Reviews

## 2027-01-09, of f8ed97f
No wrong answer, wrong line or lost file was found. The three bugs are in how a lesson is shown, and how long it gets.

**Tried**
- 72,000 random equations and inequalities, half with `--decimal`, against a separate reader that uses Python's fractions. They had stacked minus signs, mixed `/` and `÷`, and numbers of up to 200 bits. The 21,000 that divide by zero were refused. In the rest, every line, check and verdict agreed.
- Frames from eight films in Chromium, at rest and in flight, with turning signs, struck denominators, stacked fractions and the decimal step.
- Mistyped and pasted text, equations that look like options, bytes that aren't UTF-8, and bad options.
- `--out` through a link, onto a folder, over an old file after a refused equation, and from six runs at once. Also printing to a full or closed output.
- 30,000 terms, 2,000 different denominators, 3,000 factors, a decimal of 50,000 digits and deep parentheses.

**Bugs, worst first**
1. **Two pairs of opposites land on top of each other, and can't be read.**
   - Input: `tmp/main '3x + 5 - (5 + 3x) = x'`, step 2, at 10.7 seconds. `x + 3 - 3 - x = 0` does the same in step 1.
   - Right: `3x − 3x` and `+5 − 5` each meet in a clear place, in their own color, and fade. SPEC.md has students see where each term went, as does rule 5 of NOTES.md.
   - Seen: both pairs come to rest on one spot, and stay overprinted until they've faded. It looks something like `3x5 − 35x`, and the blue highlight hides nearly all of the orange one.
2. **"Write the decimals as fractions" skips a decimal, and then comes again.**
   - Input: `tmp/main --text '1.08(p - 2.50) = 54.27'`, or its film. `0.5(x + 0.2) = 1.5` does the same.
   - Right: one step, to `(27/25)(p − 5/2) = 5427/100`. NOTES.md says "A step acts everywhere that it fits", and makes no exception for decimals.
   - Seen: step 1 changes 2.50 and 54.27, and leaves `1.08(p − 5/2) = 5427/100`. Step 2 has the same headline, and changes 1.08.
   - Canceling breaks that rule too: `2(x + 1 - 1) + 3 - 3 = 4` cancels the ones in step 1, and the threes in step 3.
3. **Nested parentheses with a decimal multiplier take far longer than NOTES.md says.** Few teachers would type one this long.
   - Input: a loan with n monthly payments. For n = 3 it's `((x*1.005-200)*1.005-200)*1.005-200=0`, and for 60 it's what `python3 -c "print('('*59 + 'x' + '*1.005-200)'*59 + '*1.005-200=0')"` prints.
   - Right: by NOTES.md, twice the depth makes 4 times the film in 8 times as long, and it's 1,000 deep that's impractical. With 2 in place of 1.005, n = 60 takes 241 steps and half a second, for a film of 19 MB.
   - Seen: twice the depth makes about 7 times the film in about 16 times as long. With `--text`, n = 84 takes 100 seconds and 1.5 GB of memory.

     | n | steps | film | time |
     |-|-|-|-|
     | 12 | 185 | 6 MB | 0.1 s |
     | 24 | 653 | 36 MB | 0.8 s |
     | 48 | 2,453 | 271 MB | 13 s |
     | 60 | 3,785 | 527 MB | 31 s |

**For the owner to decide.** README.md or NOTES.md gives each of these as it is, so they aren't counted as bugs.
- `--decimal '1.07p = 50'` ends at `p = 5000/107`, and the lesson doesn't say why there's no decimal. Many problems about money end this way. It's the open question in NOTES.md.
- `1/2x = 4` gives 8, and `6 ÷ 2x = 3` gives 1. A teacher who meant to divide by 2x gets the answer to another problem, where `1/(2x) = 4` would be refused. The lesson's first line does show how it was read.
