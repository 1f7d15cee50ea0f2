# Speed
These timings are from one core of a shared x86-64 machine. To take your own, build a benchmark from the package's folder, as in `stet build bench/election.stet -o tmp/election`, and run it.

bench/election.stet is the load that the package is tuned for: a block of 396 KB and 9,754 parameters, with 26 pages of 25 rows. Recording it and filling it by name takes 0.55 ms. A frame takes 1.3 µs, to bind 101 numbers by slot and a batch of seven values by name, and to replay 480 commands, which is most of that time. A program that does just that needs 2 MB.

Filled, that board is saved as 906 KB in 0.6 ms, loaded in 1.8 ms, and listed in 0.2 ms. The loaded one's frames take about as long as the original's. Loading's time and memory grow in step with the bytes. On the costliest contents that were tried, it took 20 ms for each MB, and 18 times their size in memory.

Three things make a block cheaper:
- A number with just one hole binds fastest, in about 3 ns by slot. So place a row with one `offset`, and not by giving each command the same `y`.
- A formula without `modulo`, and without `times` after `over`, usually takes one multiplication.
- Copies of a nested block share their names and holes, and need about 32 bytes for each parameter. Two different blocks that have the same names lose that if they're nested by turns, and then take about four times the memory. A loaded block has each name in full.

bench/main.stet times a leaderboard with four records in each row, whose position has four holes.

| | 20 rows (3 KB) | 100,000 rows (16 MB) |
|-|-:|-:|
| Record and nest it, once | 10 µs | 0.1 s |
| Bind one row's position, by slot | 9 ns | 9 ns |
| The same, by name | 20 ns | 20 ns |
| Switch a section and submit | 7 ns | 7 ns |
| Clear one row's name and bind it again, by slot | 24 ns | 24 ns |
| Bind one width that every row shares | 22 ns | 0.13 ms |
| Bind every row's position | 0.2 µs | 1 ms |
| Record it afresh with fixed values, to compare | 1.1 µs | 4 ms |
| Replay it | 0.1 µs | 0.5 ms |

A clearing only visits the parameter's holes and the sections around them. At worst its time is in step with the block's size, however deep the block is.
