#!/bin/sh
# Runs the built program, $PROGRAM, on 100,000 messages, and then on very long single ones.
set -eu

repeat() {
  awk -v count="$1" -v text="$2" 'BEGIN { for (i = 0; i < count; i++) printf "%s", text }'
}

repeat 100000 '망원동 1000/65 관5(수도 포함) 7평 3/5층 3/15 입주\n' > many
"$PROGRAM" --rate 5 many > out
test "$(grep -c '환산 월비용: 741,667원 ' out)" = 100000

tr '\n' '\r' < many | "$PROGRAM" --rate 5 | cmp - out

"$PROGRAM" --rate 5 --paragraphs many > out
test "$(grep -c '환산 월비용: 741,667원 ' out)" = 1

for text in 9 천 1억/ 1000/65/; do
  { printf '보증금 '; repeat 100000 "$text"; echo 3층 월세 65; } | "$PROGRAM" --rate 5 > out
  grep -q '월세 650,000원' out
done

# Each of these takes under a second, and minutes if the time grows as the square of the length.
for text in '3/15 입주 ' '입주 3/15 ' '1원/' '관리비 포함 ' '수도,' '주차 1대 월 3 ' '약 ' '1억 ' \
  '101호 500/40 ' '500/40 (전세 2억 가능) 또는 1000/65 ' '월세 5 할인 ' '관5 별도(수도 '; do
  { repeat 100000 "$text"; echo 3층 월세 65; } | timeout 30 "$PROGRAM" --rate 5 > out
  grep -q '월세 650,000원' out
done
