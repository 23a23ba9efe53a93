# daily-reads

Recovers each comic episode's daily reads from a partner's trailing seven-day totals and rounded
lifetime counts. A day gets one number if the figures force it, and otherwise a range. Figures that
contradict one another are named, with their dates.

## Try it

`stet build` writes tmp/main. The folder example/ can stand in for the partner:

    python3 -m http.server 8000 --bind 127.0.0.1 --directory example

Then, in another terminal:

    $ PARTNER_URL=http://127.0.0.1:8000 tmp/main moon-1 tide-2
    moon-1, released 2027-01-01
      2027-01-01  900
      2027-01-02  301 to 499
      2027-01-03  101 to 299
    tide-2, released 2027-01-01
      contradiction: these figures can't all be true
        seven-day total for 2027-01-01: 900, published 2027-01-02T03:00:00.000Z
        lifetime count for 2027-01-01: 1.1K, published 2027-01-02T03:00:00.000Z
      2027-01-01  0 to 2000 (provisional)
      2027-01-02  0 to 2000 (provisional)

An episode with contradictions has *provisional* days, which come only from the figures that aren't
named. Each range is for its own day, so the ends of several can't always be reached together.

| Argument | Meaning |
|-|-|
| `EPISODE...` | The episodes to print. With none, it prints all that the partner lists (example/ has no list). |
| `--rounding nearest`, `down` or `up` | How the partner rounds. By default it may be any of them, so 1.3K is 1,201 to 1,399. |
| `--significant-zeros` | The zeros that end 12,300 or 120K are real digits. By default they may come from rounding. |
| `--json` | A line of JSON for each episode. A day has `min` and `max`, and `max` is null if nothing limits it. |

It exits with 0 if all is well, 1 if figures contradict, 2 for a wrong option or setting, and 3 if
the output is incomplete, as when an episode can't be fetched or read. The other episodes still print.

## The partner's API

- `GET /episodes` returns `{"episodes": ["moon-1", "tide-2"]}`.
- `GET /episodes/ID` returns the release date and both histories, as in
  [example/episodes/moon-1](example/episodes/moon-1). A figure counts reads up to the end of its
  `date`. A missing day is left out. Where a date is restated, the latest `published` stands.

## What's proved, and what isn't

Each figure is first turned into a limit on the reads in a run of days. From there on, these are
**proved**:
- If the figures can all be true, no day's range leaves out an answer that they allow. So a day gets a
  single number only when they force it.
- Figures that are named as a contradiction really can't all be true.

Two parts of that first step are proved too: a statement is dropped exactly when a later one has the
same date, and a rounded value stands for exactly the counts that round to it.

**Checked on every run:** no range goes below zero, and some history meets all of the figures that
the days come from, so no contradiction is left among those.

**Only tested:**
- Against slow models: ranges are as narrow as they can be, a contradiction names no figure that it
  doesn't need, and the days come from just the figures that aren't named.
- By examples: which days a figure covers (and so that none is before the release), reading a value
  and its precision from text such as 1.3K, fetching, and printing.
- The built program, on ten-year histories whose true reads are known. One that agrees takes under
  0.1 s. A contradiction that chains together hundreds of weekly totals can take several seconds.
