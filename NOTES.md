# Notes

## Rules that must always hold
1. Nothing is sent with a figure that's off, even by a cent, from what exact decimal arithmetic and
   the supplied rounding rule give.
2. No invoice is sent that would take its order, or a line of it, past what was ordered, counting
   earlier bills, credit notes and the drafts ahead of it in the list.
3. A credit note frees only the lines and amounts that it credits, and never more than was billed.
4. No client is billed twice for the same service on the same day.
5. A draft that's held uses up nothing and frees nothing.
6. Every draft is on the list once, and one that's held shows the first figure that goes wrong.
   What can't be read is never taken to be fine.
