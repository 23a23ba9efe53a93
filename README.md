# daily-reads

Recovers each comic episode's daily reads from a partner's trailing seven-day totals and rounded
lifetime counts. A day gets one number if the figures force it, and otherwise a range. Figures that
contradict one another are named, with their dates.

## Try it

`stet build` writes tmp/main. The folder example/ can stand in for the partner:

    python3 -m http.server 8000 --bind 127.0.0.1 --directory example

Then, in another terminal:

    $ PARTNER_URL=http://127.0.0.1:8000 tmp/main moon-1 tide-2
    moon-1, released 2027-01-01
      2027-01-01  900
      2027-01-02  301 to 499
      2027-01-03  101 to 299
    tide-2, released 2027-01-01
      contradiction: these figures can't all be true
        seven-day total for 2027-01-01: 900, published 2027-01-02T03:00:00.000Z
        lifetime count for 2027-01-01: 1.1K, published 2027-01-02T03:00:00.000Z
      2027-01-01  0 to 2000 (provisional)
      2027-01-02  0 to 2000 (provisional)

An episode with contradictions has *provisional* days, which come only from the figures that aren't
named. If several figures are wrong, one may go unnamed, and then even a provisional single number
can be wrong. Each range is for its own day, so the ends of several can't always be reached together.

| Argument | Meaning |
|-|-|
| `EPISODE...` | The episodes to print. With none, it prints all that the partner lists (example/ has no list). |
| `--rounding nearest`, `down` or `up` | How the partner rounds. By default it may be any of them, so 1.3K is 1,201 to 1,399. |
| `--significant-zeros` | The zeros that end 12,300 or 120K are real digits. By default they may come from rounding. |
| `--json` | A line of JSON for each episode. A day has `min` and `max`, and `max` is null if nothing limits it. |

It exits with 0 if all is well, 1 if figures contradict, 2 for a wrong option or setting, and 3 if
the output is incomplete, as when an episode can't be fetched or read. The other episodes still print.

## The partner's API

- `GET /episodes` returns `{"episodes": ["moon-1", "tide-2"]}`.
- `GET /episodes/ID` returns the release date and both histories, as in
  [example/episodes/moon-1](example/episodes/moon-1). A figure counts reads up to the end of its
  `date`. A missing day is left out. Where a date is restated, the latest `published` stands.

## What's proved, and what isn't

The proofs run from an episode's decoded reply to its ranges and contradictions. The main claims are
in src/episode.stet and src/recovery.stet. They rest on what a figure is taken to mean, which
src/meaning.stet, src/notation.stet and `can_round` in src/rounding.stet spell out. So they suppose
that a figure covers whole days, that a count was rounded no further than its last significant digit,
that a plain 0 is exact, and that any rounding options are true of the partner.

**Proved,** for every reply:
- The figures are the statements that weren't restated later: all of those, once each, and no other.
  A reply is then refused exactly when one of them can't be read, is too large or was published early.
- A weekly total covers its date and the six before it, and a lifetime count every day since the
  release. No day counts as negative, and none before the release has any reads.
- Text such as 1.3K, 120K or 12,300 stands for exactly the counts that round to it, and text that
  isn't a count is refused. The defaults allow every count that any other options would.
- A contradiction is reported exactly when the figures can't all be true. Each group that's named
  can't all be true, but could be without any one of its figures.
- The figures that aren't named agree with each other, and with any one named figure that isn't
  impossible by itself. They may still contradict several named ones together.
- If just one figure is wrong, every contradiction names it, and each provisional range holds the
  day's true reads.
- The days run from the release to the last figure's date. Each day's range, provisional or not,
  holds exactly the counts that the unnamed figures allow. So a day gets a single number when they
  force it, and only then.
- Working this out always comes to an end, and reading a count never crashes.

Two small parts of printing are proved too: the date of a numbered day, and that a range is written
as one number exactly when it holds no other.

**Where the proofs stop:** they don't rule out a crash in the rest, such as an overflow, or limit time
and memory. They don't say which groups are named when several would do, or in what order.

**Also checked on every run,** though no proof relies on it: some history meets all of the figures
that the days come from.

**Only tested:**
- Fetching, decoding the reply, the options and the exit codes, against a fake partner.
- The rest of printing. Text and JSON are both compared with a slow model, on random episodes.
- That the largest figures, and dates at either end of the calendar, cause no crash.
- The built program, on ten-year histories whose true reads are known. One that agrees takes under
  0.1 s. A contradiction that chains together hundreds of weekly totals can take over ten seconds.
