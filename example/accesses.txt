struct scene *s;
*(int *)(s + 40*i + 12)
*(float *)(s + 40*i + 8*j + 28)
*(float *)(s + 40*i + 16)
*(short *)(s + 40*i + 20)
*(float *)(s + 40*k + 16)
s + 40*i + 9 : 1

struct link *q;
q - 2568 : 8
