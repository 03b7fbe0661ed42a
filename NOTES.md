# Notes

These rules are about a message as the program reads it. README.md lists the wordings that it's known to misread.

## Rules that must always hold
1. An amount has the exact value of the figure that it replaces, in whole won. It's never rounded, and no word's ending is added in.
2. A deposit-only lease (전세) never acquires a rent, even when it's listed beside a monthly offer. No offer without a rent is quoted one, whatever it's called.
3. A maintenance fee that nobody mentioned is unknown, and never zero. A fee never passes from one message to another, or between the offers of two numbered rooms.
4. A stated fee never drops out of a complete cost because 관리비 포함 is said elsewhere.
5. A pair that could be either floors or prices stays as written, with a flag.
6. Text that isn't read as a figure or as shorthand, such as a name or a phone number, comes through as it was.
7. Listings compare fairly: the monthly cost counts the listed rent, fee and deposit once each, and is right to the nearest won.
8. A quote (조정 조건) costs exactly as much a month as the offer that it comes from, and its rent is never negative.
9. A listing only gets a place in the shortlist if one and the same offer has a complete cost and is known to meet every limit. No dearer one is placed above it.
10. No listing is left out of the shortlist because a figure is 미상, and each message is counted exactly once.
11. `--rank` changes no report. `--at-deposit` adds a 조정 조건 line for each offer, and changes nothing else, even in the shortlist.

## Other rules
### Units
- A number with no unit is in 만원 if it's small, in won if it's large (월세 650000), and flagged in between (보증금 200000) or if it's too small to be meant (전세 2.5). The table in src/money.stet has the bounds for each kind of amount.
- What follows 억 is in 만원, and a lone digit is the next place down: 2억5 is 2억 5천만, and 6만5 is 6만 5천. 1억25, 1천5 and 2억5천원 are flagged.
- A fraction of a won, an amount above 10^18 won and an area with no unit (전용 59) are flagged. In a cost or a converted area, half a won or half of 0.01㎡ rounds up.

### Where an amount begins and ends
- An amount goes on after a space in number words too (2억 5천), but is flagged if a counter follows (2억 1천 세대). After plain digits, a word that begins with a sure counter (년식, 호실, 미터거리) also gets it flagged.
- These are flagged, since they may be only part of a number: the 2억 in 1,2억, the 5억 in .5억, the 500 in 3천 500 전세, the pairs in 1억 300/50 and 1000/백 이십, and the areas in 십 팔평 and 7,8평. 이삼억 is left as it is, and the 만 in 만 19세 isn't a unit.
- These are flagged, since they may end inside the attached word: 2억 5천남향, 2억구로 and 500/40원효로. Known words such as 원룸, 주차 and 대출 come apart cleanly.

### Figures that may not be prices
- Plain digits are flagged if a counter follows after a space (월세 2 년), or if they're from 1951 to 2099 and so may be a year (전세 2024 신축), apart from 2000 and 2050.
- 이천 and 사천 are also cities, so they're flagged before 전세 (이천 전세). After a label they're numbers.
- A range is flagged if ~, or a hyphen with no spaces, joins its numbers (60~65). So are bounds (2억 초반, 50만원대, 50부터, 1000/65 이하), amounts per unit (1만원/평) and sums (65+5).
- An amount is flagged if $, USD, 달러, 불, 엔, 위안 or 유로 comes straight after it.
- A sum is flagged if the word before its label marks it as arrears (미납 관리비 없음), an advance (선수관리비), an extra (추가 보증금) or a rate (평당 관리비, 연 관리비).

### Labels
- A label may follow a round amount, as in 9000 전세 and 1000/월65, even if that's a lot's number, as in 망원동 1200 전세. A number with no label is only expanded if it has 원 or 억, and is then neither a deposit nor a rent.
- A label before a number wins over one after it, so 전세 2억 5천만원 융자 is a deposit of 2억 5천만. But the amount is flagged if the later label could make it a deposit, and the earlier one makes it something else (관리비 별도 9000 전세, 융자 3000 전세).
- An amount whose label names a loan, key money or parking is expanded, but isn't part of the terms or the cost. The same goes for a change to the price.
- A place (인하대, 올림픽공원, 증가로) and 추가 비용 없음 aren't changes. A deposit or a rent may have 을, 를, 이, 가, 만, 씩, 만큼, 정도 or 더 before its word for a change, but a fee may not, so 관리비 5만원이 추가 is the fee.
- 월 65 is a rent. It's flagged within four words of 관리비, a utility or a commission that has no amount yet (주차 1대 월 3, 관리비 별도 월 5), or if it could be a time or a day (월 10:00, 3 월 15).

### Zeros
- 없음, 무료, 무 and X after a label are zero, but 무관 and 무선 aren't.
- Such a word is flagged before ?, 여부, 아님, 안 됨 and a few like them, and where it may be about something else (관리비 무료 주차, 관리비 x 2). The number 00 is flagged too.
- A rent or a fee of zero is flagged if 개월 or 달 stands as a word of its own just before its label or in a bracket after it (3개월 관리비 없음, 관리비 0원(3개월)).

### Pairs
- Only the words beside a pair are cues: 층 or 층수 for floors, 입주, 부터 and the like for a date, 보증금 for prices, and 평 or ㎡ for areas. 월세 isn't one, since it also names the kind of lease, and nor are prices elsewhere in the message.
- With no cue, a pair is prices if it has a number word or 원, begins with 0, or begins with 100 or more and is no smaller than its second number. Even then it's flagged if it could be floors (up to 123), a year and a month (2000/10) or two areas (112/84). Any other, such as 15/20, is flagged.
- A pair is also flagged after a heading such as 세대수 or 매물번호, if it may begin with its rent (월세/보증금 40/500, 월세 150/10 보증금 5000), or if its rent is 1000만 or more and over a fifth of its deposit (3억/2억).
- A third number is the maintenance fee, as in 1000/65/5 and 1000/65+5.
- In an unbroken chain of more than 16 dates and their labels, those far from its ends are flagged.

### Offers and 전세
- A message's offers are numbered if it has several. One with an unknown deposit or rent has no monthly cost, and a deposit with no rent isn't taken for a 전세 unless the message says so.
- 일반전세 and 전세계약 make a listing deposit-only. 전세 가능, 전세 대출, 전세 문의, 반전세 and the like don't, with or without their spaces, so the terms of 2억 전세 대출 가능 are 미상, with no flag.
- 반 전세 and 준 전세 are 반전세, unless the 반 or 준 ends another word (반려동물 동반 전세).
- Beside a 전세, a second offer needs a deposit of 300만 or more. A pair needs 또는, 보증금, 월세 or 반전세 before it, or 또는 전세 or 전세 2억 가능 after it, and the last may have particles and an ending (전세는 2억도 가능합니다). Any other pair is flagged, as in 전세 2억, 1000/80.
- A pair that's labelled 전세 is a monthly offer before 또는 전세, as in 전세 1억/10 또는 전세 2억.

### Fees and utilities
- A fee that's flagged, or is given two different ways, is 미상. A fee that's said to be in the rent adds nothing to the cost, but for a 전세 the cost treats it as unknown.
- A 포함 makes the fee 미상 if a sum follows it directly, or after 총, 합계 or 월 (1000/65 관리비 포함 총 70), unless that sum is the only rent (보증금 1000 관리비 포함 70).
- Where the fee has an amount, so does a 포함 that may be about what the fee covers: before a bracket, a dash or an unknown word, or in 수도 관리비 포함. So do 관리비 포함: 수도 and 관리비 포함(수도) beside that amount, which aren't headings as 관리비 포함 항목 is.
- A utility with a remark or a price of its own (주차 불가, 주차비 3) isn't part of a list beside it. After 포함 or 별도 with no colon or bracket, utilities aren't listed if an unknown word follows them (포함 전기세 본인 부담).
- 관리비 5(수도, 인터넷) lists what the fee covers, even before 별도. 관리비 없음 별도(전기) lists what's extra.

### Text
- Full-width digits and signs become plain ones, tabs and odd spaces become spaces, and control characters become U+FFFD.
- Links that begin with http://, https:// or www. in lower case, and phone numbers that begin with 0 or +82, are left alone, even after a label.
- A paragraph's lines are joined with " | ", and a label doesn't reach from one line to the next. A line with only spaces, even zero-width ones, is blank.
- Shorthand isn't expanded inside an unknown word, nor at the end of a word such as 동관, 2관, 도보 or 수도관, and a meaning isn't expanded again.
- The case of a shorthand's Latin letters doesn't matter, and its spaces may be left out. So a glossary that defines both 1R and 1r is refused.

### Options, quotes and the shortlist
- The rate may have up to four decimal places.
- A limit is read as a listing would read it after 월세, 보증금 or 면적, with the office's glossary. So 70만원 and 7 py will do, but not ₩700000, 전용 7평, 25/18평 or a deposit of 1203. Nor will 없음 or X, which could mean zero or no limit.
- A fee that's in the rent stays in the quoted rent, even if that's then less than the fee, or zero.
- A rent isn't a cost, so 월세 80 with no deposit needs checking even under `--max-cost 70`. A deposit with no rent can still break `--max-deposit`.
- An area or a limit in ㎡ isn't rounded, so 23.139㎡ is less than 7평 (23.14㎡). The area is the whole message's, so one that breaks the limit also rules out the offer that a flag may hide.
- If the input can't be read to its end, no shortlist is printed.
