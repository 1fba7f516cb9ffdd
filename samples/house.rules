# Illustrative indicator rules. Replace them with the house's own.
# Every indicator begins with dots 456, which no letter in nepali.letters uses.

italic threshold    3
italic paragraphs   repeat
italic letter       456-23
italic word         456-2
italic word-end     456-3
italic passage      456-2356
italic passage-end  456-3

bold threshold    3
bold paragraphs   repeat
bold letter       456-45-23
bold word         456-45-2
bold word-end     456-45-3
bold passage      456-45-2356
bold passage-end  456-45-3

continuation 5
