# Notes

## Open questions
- The spec gives no glossary. A small one is built in, and the office's own file adds to it.
- The spec doesn't say where a message ends. Each line is one, so that a fee can't pass from one listing to the next.
- The spec doesn't give the output's language. It's Korean, so "unknown" is 미상 and the flag is 확인.
- The spec doesn't define the comparable cost. Here it's rent + maintenance fee + deposit × yearly rate ÷ 12.

## Rules that must always hold
1. An amount is exactly what was written, in whole won. It's never rounded.
2. A deposit-only lease (전세) never acquires a rent.
3. A maintenance fee that nobody mentioned is unknown, and never zero.
4. A pair that could be either floors or prices stays as written, with a flag.
5. Listings compare fairly: the monthly cost counts each part once, and is right to the nearest won.
6. Text that isn't shorthand, such as a name or a phone number, comes through as it was.
