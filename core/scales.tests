expect Scales.of([]) is none
expect Scales.of([10, 10]) is none
expect Scales.of([10, 5, 6]) is none
