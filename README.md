# timecode

A Stet package for tape timecode, held as packed decimal digits in one word.
