ФzсIц─┴НmЭI\hы╞╟╫╤╜л▌]L?3ип/÷╢)2≈▒