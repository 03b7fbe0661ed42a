# Notes

## Rules that must always hold
1. An amount is exactly what was written, in whole won. It's never rounded, and no word's ending is added in.
2. A deposit-only lease (전세) never acquires a rent, even when it's listed beside a monthly offer, or quoted at another deposit. Any offer with no rent is never quoted one, whatever it's called.
3. A maintenance fee that nobody mentioned is unknown, and never zero.
4. A pair that could be either floors or prices stays as written, with a flag.
5. Listings compare fairly: the monthly cost counts each part once, and is right to the nearest won.
6. Text that isn't shorthand, such as a name or a phone number, comes through as it was.
7. A fee never passes from one message to another, or between the offers of two numbered rooms.
8. A listing only gets a place in the shortlist if one and the same offer has a complete cost and is known to meet every limit. No dearer one is placed above it.
9. No listing is left out of the shortlist because something is unknown, and each message is counted exactly once.
10. A message's report is the same with `--rank` as without it.
11. A quote (조정 조건) costs exactly as much a month as the offer that it comes from, and its rent is never negative.
12. `--at-deposit` adds a 조정 조건 line for each offer, and changes nothing else, even in the shortlist.
13. A stated fee never drops out of a complete cost because 관리비 포함 is said elsewhere.

## Other rules
Amounts
- A number with no unit is in 만원 if it's small, in won if it's large (월세 650000), and flagged in between (보증금 200000) or if it's too small to be meant (전세 2.5). The table in src/money.stet has the bounds for each kind of amount.
- What follows 억 is in 만원, and a lone digit is the next place down: 2억5 is 2억 5천만, and 6만5 is 6만 5천. 1억25, 1천5 and 2억5천원 are flagged.
- An amount goes on after a space, as in 2억 5천, but is flagged if its last number could be a count, a year or a room. That's so if a counter follows (2억 1천 세대), and for plain digits also if they aren't a multiple of 50 (1억 2020), or the next word begins with 준공, 완공 or a sure counter (년식, 호실, 미터거리).
- What may be only part of a number is flagged: the 2억 in 1,2억, the 5억 in .5억, the 500 in 3천 500 전세, the pairs in 1억 300/50 and 1000/백 이십, and the areas in 십 팔평 and 7,8평. So are plain digits with a counter after a space (월세 2 년). 이삼억 is left as it is, and the 만 in 만 19세 isn't a unit.
- An amount that may end inside an attached word is flagged: 2억 5천남향, 2억구로 and 500/40원효로. Known words such as 원룸, 주차 and 대출 come apart cleanly.
- 이천 and 사천 are also cities, so they're flagged before 전세 (이천 전세). After a label they're numbers.
- Plain digits from 1951 to 2099 are flagged as a possible year (전세 2024 신축), apart from 2000 and 2050.
- Ranges (60~65), bounds (2억 초반, 50만원대, 50부터, 1000/65 이하), other currencies, amounts per unit (1만원/평), sums (65+5), fractions of a won and amounts above 10^18 won are flagged.
- A label may follow a round amount, as in 9000 전세 and 1000/월65. A number with no label is only expanded if it has 원 or 억, and is then neither a deposit nor a rent.
- A label before a number wins over one after it, so 전세 2억 5천만원 융자 is a deposit of 2억 5천만. With none before it, a round number before 전세 is the deposit, even a lot number as in 망원동 1200 전세.
- But an amount is flagged if a label after it could make it a deposit, and the one before it makes it something else (관리비 별도 9000 전세, 융자 3000 전세).
- Loans, key money, parking and changes to a price (1000/65 월세 5만 할인) are expanded, but aren't part of the terms or the cost. A place (인하대, 올림픽공원, 증가로) and 추가 비용 없음 aren't changes. A deposit or a rent may have 을, 를, 이, 가, 만, 씩, 만큼, 정도 or 더 before its word for a change, but a fee may not, so 관리비 5만원이 추가 is the fee.
- Though 월세 65 할인 가능 and 월세65동향 are flagged, 전세 1억 8000 할인 가능, 전세9000동향, 관리비5동향 and 월세65주인거주 are 미상 with no flag.
- 월 65 is a rent, but is flagged within four words of a charge that has no amount yet (주차 1대 월 3, 관리비 별도 월 5), or if it could be a time or a day (월 10:00, 3 월 15).

Pairs
- Only the words beside a pair are cues: 층 or 층수 for floors, 입주, 부터 and the like for a date, 보증금 for prices, and 평 or ㎡ for areas. 월세 isn't one, since it also names the kind of lease.
- In an unbroken chain of more than 16 dates and their labels, those far from its ends are flagged.
- With no cue, a pair is prices if it has a number word or 원, begins with 0, or begins with 100 or more and is no smaller than its second number. Even then it's flagged if it could be floors (up to 123), a year and a month (2000/10) or two areas (112/84).
- A small pair such as 15/20 is flagged even if the message has its prices elsewhere.
- A pair is also flagged after a heading such as 세대수 or 매물번호, if it may begin with its rent (월세/보증금 40/500, 월세 150/10 보증금 5000), or if its rent is 1000만 or more and over a fifth of its deposit (3억/2억).
- A third number is the maintenance fee, as in 1000/65/5 and 1000/65+5.

Terms and fees
- The comparable monthly cost is rent + maintenance fee + deposit × yearly rate ÷ 12.
- A message may have several offers, which are numbered, and share its one maintenance fee unless they're for different rooms. Then even 관리비 문의 is 미상 (원문 확인).
- It takes several offers and different digits to make two numbered rooms. So the fee is shared in 101호 관5, 202호 500/40, and between A동 101호 and B동 101호.
- A deposit with no rent isn't taken for a 전세 unless the message says so. An offer with an unknown deposit or rent has no monthly cost.
- 일반전세 and 전세계약 make a listing deposit-only. 전세 가능, 전세계약 가능, 전세 안됩니다, 전세 대출, 전세보험, 전세 문의, 반전세 and the like don't, with or without their spaces, so the terms of 2억 전세 대출 가능 are 미상, with no flag.
- 반 전세 and 준 전세 are 반전세, unless the 반 or 준 ends another word (반려동물 동반 전세).
- Beside a 전세, a second offer needs a deposit of 300만 or more, and a pair needs a word that announces it: 또는, 보증금, 월세 or 반전세 before it, or 또는 전세 or 전세 2억 가능 after it. The last may have particles and an ending (전세는 2억도 가능합니다). Any other pair is flagged, as in 전세 2억, 1000/80.
- A pair that's labelled 전세 is a monthly offer before 또는 전세, as in 전세 1억/10 또는 전세 2억. In 전세 1억/10 (전세 2억 가능) it's flagged.
- A fee that's in doubt, or is given two different ways, is 미상. A fee that's said to be in the rent adds nothing to the cost, but for a 전세 the cost treats it as unknown.
- A 포함 makes the fee 미상 if a total follows it (1000/65 관리비 포함 총 70). Where the fee has an amount, so does one that may be about what the fee covers: before a bracket, a dash or an unknown word, or in 수도 관리비 포함.
- `관리비 포함 항목: 수도` is a heading, so a stated fee beside it is still charged. `관리비 포함: 수도` and `관리비 포함(수도)` make that fee 미상.
- A utility with a remark or a price of its own (주차 불가, 주차비 3) isn't part of a list beside it. After 포함 or 별도 with no colon or bracket, utilities aren't listed if an unknown word follows them (포함 전기세 본인 부담).
- 관리비 5(수도, 인터넷) lists what the fee covers, even before 별도. 관리비 없음 별도(전기) lists what's extra.
- 없음, 무료, 무 and X after a label are zero, but 무관 and 무선 aren't. A zero is flagged if it's asked about or denied, or may be about something else or only last a while (관리비 무료 주차, 3개월 관리비 무료, 관리비 x 2). So is 00.
- A sum that isn't the regular one is flagged: arrears (미납 관리비 없음), an advance (선수관리비), an extra (추가 보증금) and a rate (평당 관리비, 연 관리비). So is a rent or a fee of zero that may only last some months (3개월 관리비 없음).
- Half a won, or half of 0.01㎡, rounds up. An area with no unit (전용 59) is flagged.

Text
- Each line is one message, unless `--paragraphs` is given.
- The output is in Korean, so "unknown" is 미상 and the flag is 확인.
- A small glossary is built in, and the office's own file adds to it.
- Full-width digits and signs become plain ones, tabs and odd spaces become spaces, and control characters become U+FFFD. Links and phone numbers (those that begin with 0 or +82) are left alone, even after a label.
- A paragraph's lines are joined with " | ", and a label doesn't reach from one line to the next. A line with only spaces, even zero-width ones, is blank.
- Shorthand isn't expanded inside an unknown word, nor at the end of a word such as 동관, 2관, 도보 or 수도관, and a meaning isn't expanded again. The case of Latin letters doesn't matter, and a shorthand's spaces may be left out.
- The rate may have up to four decimal places.

Quotes
- `--at-deposit` is read just as `--max-deposit` is.
- A fee that's in the rent stays in the quoted rent, even if that's then less than the fee, or zero.

Shortlist
- A limit is read as a listing would read it after 월세, 보증금 or 면적, with the office's glossary, and has to be one figure and nothing else. So 70만원 and 7 py will do, but not 약 70, ₩700000, 전용 7평, 25/18평 or a deposit of 1203. Nor will 없음 or X, which could mean zero or no limit.
- A rent isn't a cost, so 월세 80 with no deposit needs checking even under `--max-cost 70`. A deposit with no rent can still break `--max-deposit`.
- An area or a limit in ㎡ isn't rounded, so 23.139㎡ is less than 7평 (23.14㎡).
- The area is the whole message's, so one that breaks the limit also rules out the offer that a flag may hide.
- If the input can't be read to its end, no shortlist is printed.
