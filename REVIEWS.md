# Reviews

Each review describes the commit that it names. Since then, bugs 1, 3, 4 and 7 of the first and bug 1 of the second have been fixed, within the limits that README.md gives, and a lease with no rent is quoted as a 전세.

## 2027-01-08, at 73fbb94

I ran about 650 hand-written messages through the built program: number words with endings, fees, denials, changes to a price, ranges, areas, dates, links and several offers, some with `--rank`, `--at-deposit`, `--paragraphs` or an office's glossary. I also tried odd option values, input that's cut short or isn't UTF-8, a glossary through a link, a full disk, and the program's own output as its input. 400,000 jumbled messages took 4 s, and no line of 20,000 repeats took over 1.5 s. Nothing panicked, and I found no fault in the arithmetic, the shortlist's order or the options. All the messages were invented.

### Bugs, worst first

Each input is one line, run with `--rate 6`. The wrong answer has no flag, unless it says so. Wherever a right answer is given, a flag or 미상 would also do.

1. **A change to the price becomes an offer, and wins the shortlist.** NOTES.md says that changes aren't part of the terms or the cost.
   - Input: `1000/65 관5 (보증금 1000만원을 올리면 월세 5만원이 인하됩니다)`. The same happens with `(보증금 1000 증가시 월세 5 감소)`, `(보증금 1000만원씩 올리면 월세 5만원씩 할인)` and `(1000에 5 차감)`.
   - Right: one offer at 750,000원, since the bracket says how far the rent falls for each further 1000만 of deposit. It's out at `--rank --max-cost 50`.
   - Got: `조건 2: 보증금 10,000,000원, 월세 50,000원`, and `1위 (1행, 조건 2): 150,000원`.

2. **Another monthly sum becomes the rent, and takes the deposit from the real one.** The cost has to count the rent (NOTES.md, rule 5).
   - Input: `반려동물 가능(월 3만원) 보증금 1000 월세 65 관5`
   - Right: 보증금 10,000,000원, 월세 650,000원 and a cost of 750,000원. The 3만원 is for a pet.
   - Got: `조건 1: 보증금 10,000,000원, 월세 30,000원`, `조건 2: 보증금 미상, 월세 650,000원`, and `1위 (1행, 조건 1): 130,000원` at `--rank --max-cost 50`.
   - Likewise `보증금 1000 정수기 월 2만원 월세 65 관5` costs 120,000원, and `청년월세 20만원 지원 가능 보증금 1000 월세 65 관5` costs 300,000원. `보증금 2억 전세대출 가능 정수기 월 3만원 관5` states no rent, and gets one of 30,000원.

3. **A word's ending is added to the amount.** An amount is exactly what was written (SPEC.md, and rule 1).

   | Input | Right | Got |
   |-|-|-|
   | `보증금 1억일 때 월세 30 관5` ("when it's 1억") | 100,000,000원 | `보증금 110,000,000원 때` |
   | `보증금 1000 월세 50만일 경우` | 500,000원 | `월세 501,000원 경우` |
   | `전세 2억만 가능 관5` ("only 2억") | 200,000,000원 | `전세 200,010,000원 가능` |
   | `보증금 5백이 필요하고 월세 40` | 5,000,000원 | `보증금 5,020,000원 필요하고` |

   So the first is left out at `--rank --max-deposit 1억`, and the third at `--max-deposit 2억`, though each meets its limit.

4. **A fee that's paid on top of the rent drops out of the cost.** Each of these gets `관리비: 포함`, a complete cost of 700,000원 for 1000/65, and 1위 at `--rank --max-cost 70`. The cost has to count each part once (rule 5), and a fee that's given two ways is 미상 (NOTES.md).

   | Input | Right, and why |
   |-|-|
   | `1000/65 관5 또는 500/75 관포` | 750,000원. Only the second offer includes its fee. |
   | `1000/65 관리비 7만원 (인터넷 요금 관리비 포함)` | 770,000원. It's the internet that's in the fee. So too with `(정수기 관리비 포함)`. |
   | `1000/65 관리비 별도 (수도 관리비 포함)` | A fee that's 별도 and unknown, and covers water. It also prints `별도 항목: 수도`. |
   | `1000/65 관5 / 총 70만원 관리비 포함` | 750,000원. It's the total of 70 that includes the fee, and not the 65. |

5. **A denial is read as its opposite.** NOTES.md says that a zero is flagged if it's denied.

   | Input | Right | Got |
   |-|-|-|
   | `1000/65 관리비 포함 아닙니다` | The fee isn't included, so the cost lacks it, as with `포함 아님`. | `관리비: 포함`, and 1위 at `--rank --max-cost 70` |
   | `1000/65 관리비 무료 아닙니다` | The fee is 미상. | `관리비: 0원` |
   | `보증금 500 (무보증 불가) 월세 50 관5` | One offer, with a deposit of 5,000,000원. | `조건 2: 보증금 0원, 월세 500,000원`, and 1위 at `--rank --max-deposit 0` |
   | `1000/65 관리비 5만원(전기, 가스) 미포함` | Electricity and gas aren't included. So too with `제외` or `불포함`. | `포함 항목: 전기, 가스` |

6. **A range, or an amount that goes on, is priced at its first number.** NOTES.md says that ranges, and what may be only part of a number, are flagged. So each of these should be 미상, or have its whole value.
   - `전세 1억 8~9천` (1.8 to 1.9억) gives `조건: 전세 보증금 100,000,000원`, and its cost. Only the `8~9천` is flagged.
   - `전세 1억 천오백인데` (1억 1500만) gives 100,000,000원, and `전세 2억 천만원쯤` gives 200,000,000원.
   - `전세 1억에서 1억2천` and `전세 1억 - 1억2천` give 100,000,000원.
   - `보증금 1000 월세 60만원에서 65만원 관5` gives a rent of 600,000원, and `1000/65 관리비 5만원에서 10만원` a fee of 50,000원. Both costs are shown as complete.

7. **A 전세 is quoted a rent when it's listed beside another.** A deposit-only lease never acquires one (SPEC.md, and rule 2).
   - Input: `101호 전세 1억8천, 202호 전세 2억/0`, with `--at-deposit 1억`
   - Right: two 전세, both `불가`, as `전세 2억/0` is by itself.
   - Got: `조건 2: 보증금 200,000,000원, 월세 0원` and `조정 조건 2: 보증금 100,000,000원, 월세 500,000원`.

8. **A link is rewritten as prices.** NOTES.md says that links are left alone.
   - Input: `1000/65 관5 blog.naver.com/abc/500/30`. The same happens with `Https://a.com/500/30`.
   - Right: the link as it was, and one offer.
   - Got: `blog.naver.com/abc/보증금 5,000,000원 월세 300,000원`, a second offer, and 1위 at `--rank --max-cost 50`.

### For the owner to decide

README.md or NOTES.md allows each of these. I ran them, and each could mislead a client.

- **Should a flagged second offer keep a listing in the shortlist?** At `--max-deposit 1000`, `5000/35 관5 또는 500/60~65`, `3000/40 관5 또는 50/60` and `전세 2억 관5 또는 월세 1000/80~90` are left out, so their flags are never seen. Rule 9 says that nothing is left out for what's unknown.
- **Should an area in brackets count as the one before it?** `1000/40/5 전용 23㎡(7평)` is left out at `--min-area 7평`. `1000/40/5 공급 33㎡(10평)` is 1위 at 9평, though with `공급 33㎡` alone it needs checking. `대지 165㎡(50평)` passes for a home of 50평.
- **Should any unlabelled area settle `--min-area`?** `1000/40/5 테라스 3평` and `1000/40/5 7평 이상` are left out at 7평 and 8평, and `1000/40/5 10평 미만` is 1위 at 10평.
- **Is a lease with no rent deposit-only, even without the word 전세?** At `--at-deposit 1억`, `보증금 2억 월세 없음` and `2억/0` are quoted a rent of 500,000원. `전세 1억/10 또는 전세 2억` also lists a rent.
- **Should rooms that aren't told apart by 호 share a fee?** In `1층 1000/65 관5, 2층 500/40` and `101호 관5, 202호 500/40`, the 500/40 gets the other room's fee and a complete cost.
- **Should a number that may be a lot, a room or a count be a deposit?** `망원동 1200 전세` is 12,000,000원, `전세 아파트 1205` is 12,050,000원, `전세 2억 1500 대단지` is 215,000,000원 and `전세 2억 5천만원 융자` is 250,000,000원, all with no flag.
- **Should an absurd amount with 원 be flagged?** `전세 9천원 관5` is taken at face value, and costs 50,045원 a month. `1000/65 원 룸` has a rent of 65원.

## 2027-01-08, a second review, at 4e4e19a

The code is as it was, so the bugs and questions above are still open. I ran over 700 more invented messages, on what that review doesn't cover: 전세 mentioned in passing, other people's deposits, offers written in either order, headings as on listing sites, waivers, totals, fractions, names, currencies, ads of several lines, and some 20 office glossaries. I also tried CP949, UTF-16, byte order marks and invisible characters. 100,000 lines as one paragraph, 100,000 with only CR between them, and a glossary of 100,000 entries each took under 2 s. Nothing panicked.

### Bugs, worst first

As above, each input is one line, run with `--rate 6`. The wrong answer has no flag unless it says so, and a flag or 미상 would do in place of a right one.

1. **A monthly listing that mentions 전세 is priced as if it had no rent.** The cost has to count the rent (NOTES.md, rule 5), and only a complete cost gets a place (rule 8).
   - Input: `보증금 1000 월세 문의 관5 (전세 안됩니다)` ("ask about the rent; no 전세"), or with `전세보험 가능` in place of the bracket.
   - Right: 보증금 10,000,000원, 월세 미상 and no cost, so 확인 필요.
   - Got: `조건: 전세 보증금 10,000,000원`, a complete cost of 100,000원, and 1위 at `--rank --max-cost 50`.
   - With `월세 60~65` for `월세 문의`, the range is flagged but the place is the same, though even its lowest rent breaks the limit. `반 전세 보증금 5000 월세 30 관5` has its 30 flagged, and is 1위 at 300,000원, not 600,000원.

2. **Some other deposit becomes the home's.** Each of these gets 1위 at the `--max-deposit` shown, and should be out, since the first deposit is the only one on offer.

   | Input | Limit | The second sum is | Got |
   |-|-|-|-|
   | `전세 2억 관5 선순위 전세 8000` | 1억 | an earlier tenant's | `조건 2: 전세 보증금 80,000,000원` |
   | `전세 2억 관5 전세금 1억 대출 가능` | 1억 | what can be borrowed | `조건 2: 전세 보증금 100,000,000원` |
   | `전세 2억 관5 전세금 1000 네고 가능` | 1000 | room to bargain | `조건 2: 전세 보증금 10,000,000원` |
   | `보증금 1000 (반려동물 보증금 100 별도) 월세 65 관5` | 500 | an extra for a pet | `조건 2: 보증금 1,000,000원, 월세 650,000원` |

3. **A rent or a fee that's only waived for a while is zero for good.** NOTES.md says that such a zero is flagged, and it is in `3개월 관리비 무료`.
   - Input: `보증금 1000 (첫 달은 월세 무료) 월세 65 관5`, or with `(3개월간 월세 없음)`.
   - Right: one offer at 750,000원.
   - Got: `조건 1: 보증금 10,000,000원, 월세 0원`, and 1위 at 100,000원.
   - Likewise `1000/65 3개월간 관리비 무료`, `1000/65 첫 달만 관리비 없음` and `1000/65 1년 관리비 무료` get `관리비: 0원` and a complete cost. The fee is 미상.

4. **The gross area is shown as the 전용 area.** `--min-area` should go by the home's own area (README.md).
   - Input: `1000/65 관5 계약/전용면적 45.5㎡/23.14㎡`
   - Right: 계약 45.5㎡ and 전용 23.14㎡, which is 7평, so it's out at `--rank --min-area 12평`.
   - Got: `면적: 전용 45.5㎡, 23.14㎡`, and 1위.
   - `공급면적/전용면적 33㎡/23㎡` and `공급 / 전용 33㎡/23㎡` both give `전용 33㎡`.

5. **A deposit is paired with another offer's rent,** which makes terms that nobody offered.
   - Input: `보증금 500 월세 65 관5 또는 월세 50 보증금 3000, 월세 40 보증금 5000`
   - Right: 500/65, 3000/50 and 5000/40. They cost 725,000원, 700,000원 and 700,000원, so it's out at `--rank --max-cost 65`.
   - Got: `조건 3: 보증금 30,000,000원, 월세 400,000원`, and 1위 at 600,000원.
   - `101호 보증금 500 월세 협의, 202호 월세 40 보증금 3000` gives 101호's deposit 202호's rent.

6. **A total of rent and fee is misread.** The cost counts each part once (rule 5). Both of these cost 750,000원 if the total is used, and otherwise lack their fee.
   - `1000/65 (월세+관리비 70)` gets `관리비: 700,000원` and costs 1,400,000원, so it's left out at `--rank --max-cost 80`.
   - `1000/65 관리비 포함 총액 70만원` gets `관리비: 포함` and a complete cost of 700,000원. So it does with `약 70만원` or `(70만원)`, though NOTES.md says that a total after 포함 makes the fee 미상.

7. **A price before the heading 평형 becomes the area.**
   - Input: `보증금 1000 월세 65 관리비 5 평형: 18`
   - Right: a fee of 50,000원, and an area of 18평 or none.
   - Got: `관리비 5평: 18`, `관리비: 미상` and `면적: 5평`, so it's left out at `--rank --min-area 10평`.
   - `보증금: 1000 월세: 65 평형: 18` loses its rent, and measures 65평.

8. **A floor, a count or a fraction is rewritten as a date,** and what was written is gone from the report. SPEC.md says that context tells these apart. Each input follows `1000/65 관5`.

   | Input | Right | Got |
   |-|-|-|
   | `3/5 입주 2027.3.15` | No date, since 입주 has its own | `3월 5일 입주 2027.3.15` |
   | `방/욕실 2/1 입주일 미정` | 2 rooms and 1 bathroom | `방/욕실 2월 1일 입주일 미정` |
   | `계약금은 보증금의 1/10까지` | A tenth of the deposit | `보증금의 1월 10일까지` |

9. **Another currency is read as 만원.** NOTES.md says that other currencies are flagged. `$1000/650 관5`, `USD 1000/650 관5` and `보증금 1000€ 월세 650€ 관5` each get a rent of 6,500,000원.

### For the owner to decide

README.md or NOTES.md allows each of these too, and I ran them.

- **Should a pair that counts something else be a second offer?** After `1000/65 관5`, `공실 0/8` (no rooms vacant of 8) is 보증금 0원, 월세 80,000원, and is 1위 at 130,000원. `방/욕실 0/1`, `버스 760/16` and `용적률/건폐율 200/60` are cheaper offers too, all with no flag.
- **Should a shorthand count where it's also an everyday word?** With README.md's own entry `전# = 전세`, the 전 ("before") in `1000/65 관5 입주 전 100만원 입금` makes a 전세 of 1,000,000원. The pair is flagged, and the listing is 1위 at 55,000원.
- **Should a flagged 전용 area leave `--min-area` unsettled?** `1000/65 관5 전용 18 분양 25평` is 1위 at 20평, and `1000/65 관5 전용 59 테라스 3평` is left out at 7평.
- **Should a label after its area count?** `1000/65 관5 7평 전용 12평 공급` gets `전용 12평`, and is 1위 at 10평.
- **Should the amount after 반전세 be the deposit?** `반전세 1억 월30 관5` has 보증금 미상 and no cost, with no flag to say why.
- **Should a quote go below a fee that's in the rent?** At `--at-deposit 1억4천`, `1000/65 관5 포함` is quoted `월세 0원`, which leaves nothing for its fee of 50,000원. With `관5` on top of a rent of 60, the same cost is 불가.
