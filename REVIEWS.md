# Reviews

## 2027-01-08, at 73fbb94

I ran about 650 hand-written messages through the built program: number words with endings, fees, denials, changes to a price, ranges, areas, dates, links and several offers, some with `--rank`, `--at-deposit`, `--paragraphs` or an office's glossary. I also tried odd option values, input that's cut short or isn't UTF-8, a glossary through a link, a full disk, and the program's own output as its input. 400,000 jumbled messages took 4 s, and no line of 20,000 repeats took over 1.5 s. Nothing panicked, and I found no fault in the arithmetic, the shortlist's order or the options. All the messages were invented.

### Bugs, worst first

Each input is one line, run with `--rate 6`. The wrong answer has no flag, unless it says so. Wherever a right answer is given, a flag or 미상 would also do.

1. **A change to the price becomes an offer, and wins the shortlist.** NOTES.md says that changes aren't part of the terms or the cost.
   - Input: `1000/65 관5 (보증금 1000만원을 올리면 월세 5만원이 인하됩니다)`. The same happens with `(보증금 1000 증가시 월세 5 감소)`, `(보증금 1000만원씩 올리면 월세 5만원씩 할인)` and `(1000에 5 차감)`.
   - Right: one offer at 750,000원, since the bracket says how far the rent falls for each further 1000만 of deposit. It's out at `--rank --max-cost 50`.
   - Got: `조건 2: 보증금 10,000,000원, 월세 50,000원`, and `1위 (1행, 조건 2): 150,000원`.

2. **Another monthly sum becomes the rent, and takes the deposit from the real one.** The cost has to count the rent (NOTES.md, rule 5).
   - Input: `반려동물 가능(월 3만원) 보증금 1000 월세 65 관5`
   - Right: 보증금 10,000,000원, 월세 650,000원 and a cost of 750,000원. The 3만원 is for a pet.
   - Got: `조건 1: 보증금 10,000,000원, 월세 30,000원`, `조건 2: 보증금 미상, 월세 650,000원`, and `1위 (1행, 조건 1): 130,000원` at `--rank --max-cost 50`.
   - Likewise `보증금 1000 정수기 월 2만원 월세 65 관5` costs 120,000원, and `청년월세 20만원 지원 가능 보증금 1000 월세 65 관5` costs 300,000원. `보증금 2억 전세대출 가능 정수기 월 3만원 관5` states no rent, and gets one of 30,000원.

3. **A word's ending is added to the amount.** An amount is exactly what was written (SPEC.md, and rule 1).

   | Input | Right | Got |
   |-|-|-|
   | `보증금 1억일 때 월세 30 관5` ("when it's 1억") | 100,000,000원 | `보증금 110,000,000원 때` |
   | `보증금 1000 월세 50만일 경우` | 500,000원 | `월세 501,000원 경우` |
   | `전세 2억만 가능 관5` ("only 2억") | 200,000,000원 | `전세 200,010,000원 가능` |
   | `보증금 5백이 필요하고 월세 40` | 5,000,000원 | `보증금 5,020,000원 필요하고` |

   So the first is left out at `--rank --max-deposit 1억`, and the third at `--max-deposit 2억`, though each meets its limit.

4. **A fee that's paid on top of the rent drops out of the cost.** Each of these gets `관리비: 포함`, a complete cost of 700,000원 for 1000/65, and 1위 at `--rank --max-cost 70`. The cost has to count each part once (rule 5), and a fee that's given two ways is 미상 (NOTES.md).

   | Input | Right, and why |
   |-|-|
   | `1000/65 관5 또는 500/75 관포` | 750,000원. Only the second offer includes its fee. |
   | `1000/65 관리비 7만원 (인터넷 요금 관리비 포함)` | 770,000원. It's the internet that's in the fee. So too with `(정수기 관리비 포함)`. |
   | `1000/65 관리비 별도 (수도 관리비 포함)` | A fee that's 별도 and unknown, and covers water. It also prints `별도 항목: 수도`. |
   | `1000/65 관5 / 총 70만원 관리비 포함` | 750,000원. It's the total of 70 that includes the fee, and not the 65. |

5. **A denial is read as its opposite.** NOTES.md says that a zero is flagged if it's denied.

   | Input | Right | Got |
   |-|-|-|
   | `1000/65 관리비 포함 아닙니다` | The fee isn't included, so the cost lacks it, as with `포함 아님`. | `관리비: 포함`, and 1위 at `--rank --max-cost 70` |
   | `1000/65 관리비 무료 아닙니다` | The fee is 미상. | `관리비: 0원` |
   | `보증금 500 (무보증 불가) 월세 50 관5` | One offer, with a deposit of 5,000,000원. | `조건 2: 보증금 0원, 월세 500,000원`, and 1위 at `--rank --max-deposit 0` |
   | `1000/65 관리비 5만원(전기, 가스) 미포함` | Electricity and gas aren't included. So too with `제외` or `불포함`. | `포함 항목: 전기, 가스` |

6. **A range, or an amount that goes on, is priced at its first number.** NOTES.md says that ranges, and what may be only part of a number, are flagged. So each of these should be 미상, or have its whole value.
   - `전세 1억 8~9천` (1.8 to 1.9억) gives `조건: 전세 보증금 100,000,000원`, and its cost. Only the `8~9천` is flagged.
   - `전세 1억 천오백인데` (1억 1500만) gives 100,000,000원, and `전세 2억 천만원쯤` gives 200,000,000원.
   - `전세 1억에서 1억2천` and `전세 1억 - 1억2천` give 100,000,000원.
   - `보증금 1000 월세 60만원에서 65만원 관5` gives a rent of 600,000원, and `1000/65 관리비 5만원에서 10만원` a fee of 50,000원. Both costs are shown as complete.

7. **A 전세 is quoted a rent when it's listed beside another.** A deposit-only lease never acquires one (SPEC.md, and rule 2).
   - Input: `101호 전세 1억8천, 202호 전세 2억/0`, with `--at-deposit 1억`
   - Right: two 전세, both `불가`, as `전세 2억/0` is by itself.
   - Got: `조건 2: 보증금 200,000,000원, 월세 0원` and `조정 조건 2: 보증금 100,000,000원, 월세 500,000원`.

8. **A link is rewritten as prices.** NOTES.md says that links are left alone.
   - Input: `1000/65 관5 blog.naver.com/abc/500/30`. The same happens with `Https://a.com/500/30`.
   - Right: the link as it was, and one offer.
   - Got: `blog.naver.com/abc/보증금 5,000,000원 월세 300,000원`, a second offer, and 1위 at `--rank --max-cost 50`.

### For the owner to decide

README.md or NOTES.md allows each of these. I ran them, and each could mislead a client.

- **Should a flagged second offer keep a listing in the shortlist?** At `--max-deposit 1000`, `5000/35 관5 또는 500/60~65`, `3000/40 관5 또는 50/60` and `전세 2억 관5 또는 월세 1000/80~90` are left out, so their flags are never seen. Rule 9 says that nothing is left out for what's unknown.
- **Should an area in brackets count as the one before it?** `1000/40/5 전용 23㎡(7평)` is left out at `--min-area 7평`. `1000/40/5 공급 33㎡(10평)` is 1위 at 9평, though with `공급 33㎡` alone it needs checking. `대지 165㎡(50평)` passes for a home of 50평.
- **Should any unlabelled area settle `--min-area`?** `1000/40/5 테라스 3평` and `1000/40/5 7평 이상` are left out at 7평 and 8평, and `1000/40/5 10평 미만` is 1위 at 10평.
- **Is a lease with no rent deposit-only, even without the word 전세?** At `--at-deposit 1억`, `보증금 2억 월세 없음` and `2억/0` are quoted a rent of 500,000원. `전세 1억/10 또는 전세 2억` also lists a rent.
- **Should rooms that aren't told apart by 호 share a fee?** In `1층 1000/65 관5, 2층 500/40` and `101호 관5, 202호 500/40`, the 500/40 gets the other room's fee and a complete cost.
- **Should a number that may be a lot, a room or a count be a deposit?** `망원동 1200 전세` is 12,000,000원, `전세 아파트 1205` is 12,050,000원, `전세 2억 1500 대단지` is 215,000,000원 and `전세 2억 5천만원 융자` is 250,000,000원, all with no flag.
- **Should an absurd amount with 원 be flagged?** `전세 9천원 관5` is taken at face value, and costs 50,045원 a month. `1000/65 원 룸` has a rent of 65원.
