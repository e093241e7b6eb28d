{"id":"today","target":"odile","seed":1,"walked":[{"seed":0,"parts":[{"vendor":"odile","voice":{"pitch":"high","vowel":"oh","pace":"quick"},"calls":["rise","fall","rise","fall"]}],"answers":["rise","fall","rise","fall"]},{"seed":1,"parts":[{"vendor":"odile","voice":{"pitch":"high","vowel":"oh","pace":"quick"},"calls":["rise","fall","fall","rise","rise","rise","fall","rise"]},{"vendor":"bruno","voice":{"pitch":"deep","vowel":"ee","pace":"drawling"},"calls":["rise","rise","rise","fall","rise","fall","fall","rise"]}],"answers":["rise","fall","fall","rise","rise","rise","fall","rise"]},{"seed":2,"parts":[{"vendor":"odile","voice":{"pitch":"high","vowel":"oh","pace":"quick"},"calls":["rise","fall","fall","rise","fall","fall","rise","fall"]},{"vendor":"bruno","voice":{"pitch":"low","vowel":"oh","pace":"quick"},"calls":["fall","fall","fall","fall","rise","rise","rise","rise"]},{"vendor":"mira","voice":{"pitch":"deep","vowel":"oh","pace":"quick"},"calls":["rise","fall","rise","fall","rise","fall","fall","fall"]}],"answers":["rise","fall","fall","rise","fall","fall","rise","fall"]},{"seed":3,"parts":[{"vendor":"odile","voice":{"pitch":"high","vowel":"oh","pace":"quick"},"calls":["rise","fall","rise","fall","rise","rise","rise","fall"]},{"vendor":"bruno","voice":{"pitch":"high","vowel":"eh","pace":"quick"},"calls":["rise","rise","fall","rise","rise","fall","rise","fall"]},{"vendor":"mira","voice":{"pitch":"high","vowel":"ee","pace":"quick"},"calls":["fall","rise","fall","fall","fall","rise","rise","rise"]}],"answers":["rise","fall","rise","fall","rise","rise","rise","fall"]},{"seed":4,"parts":[{"vendor":"odile","voice":{"pitch":"high","vowel":"oh","pace":"quick"},"calls":["rise","fall","fall","rise","rise","fall","fall","fall"]},{"vendor":"bruno","voice":{"pitch":"high","vowel":"oh","pace":"slow"},"calls":["fall","rise","rise","rise","fall","fall","fall","rise"]},{"vendor":"mira","voice":{"pitch":"high","vowel":"oh","pace":"drawling"},"calls":["fall","rise","fall","fall","rise","fall","rise","rise"]}],"answers":["rise","fall","fall","rise","rise","fall","fall","fall"]},{"seed":5,"parts":[{"vendor":"odile","voice":{"pitch":"high","vowel":"oh","pace":"quick"},"calls":["rise","fall","rise","fall","rise","fall","fall","fall"]},{"vendor":"bruno","voice":{"pitch":"high","vowel":"oh","pace":"steady"},"calls":["fall","fall","fall","fall","rise","rise","rise","rise"]},{"vendor":"mira","voice":{"pitch":"high","vowel":"oh","pace":"slow"},"calls":["rise","rise","rise","fall","fall","rise","rise","fall"]},{"vendor":"tomas","voice":{"pitch":"high","vowel":"oh","pace":"racing"},"calls":["fall","fall","rise","rise","fall","rise","fall","rise"]}],"answers":["rise","fall","rise","fall","rise","fall","fall","fall"]},{"seed":6,"parts":[{"vendor":"odile","voice":{"pitch":"high","vowel":"oh","pace":"quick"},"calls":["rise","rise","rise","rise","fall","rise","fall","fall"]},{"vendor":"bruno","voice":{"pitch":"high","vowel":"ah","pace":"quick"},"calls":["rise","fall","fall","fall","fall","fall","fall","fall"]},{"vendor":"mira","voice":{"pitch":"high","vowel":"eh","pace":"quick"},"calls":["fall","fall","fall","rise","rise","rise","fall","rise"]},{"vendor":"tomas","voice":{"pitch":"high","vowel":"oo","pace":"quick"},"calls":["fall","fall","rise","fall","fall","rise","rise","rise"]}],"answers":["rise","rise","rise","rise","fall","fall","rise","rise"]},{"seed":7,"parts":[{"vendor":"odile","voice":{"pitch":"high","vowel":"oh","pace":"quick"},"calls":["rise","fall","rise","rise","rise","fall","fall","rise"]},{"vendor":"bruno","voice":{"pitch":"middle","vowel":"oh","pace":"quick"},"calls":["fall","fall","fall","rise","rise","rise","rise","fall"]},{"vendor":"mira","voice":{"pitch":"low","vowel":"oh","pace":"quick"},"calls":["rise","rise","rise","rise","fall","rise","rise","rise"]},{"vendor":"tomas","voice":{"pitch":"soaring","vowel":"oh","pace":"quick"},"calls":["fall","fall","rise","fall","fall","rise","fall","fall"]}],"answers":["rise","rise","fall","fall","fall","rise","rise","fall"]}],"score":{"seed":8,"parts":[{"vendor":"odile","voice":{"pitch":"high","vowel":"oh","pace":"quick"},"calls":["rise","rise","fall","rise","rise","fall","fall","rise"]},{"vendor":"bruno","voice":{"pitch":"middle","vowel":"oh","pace":"quick"},"calls":["rise","fall","rise","fall","rise","rise","fall","rise"]},{"vendor":"mira","voice":{"pitch":"high","vowel":"ah","pace":"quick"},"calls":["fall","fall","rise","rise","fall","fall","fall","fall"]},{"vendor":"tomas","voice":{"pitch":"high","vowel":"oh","pace":"steady"},"calls":["fall","fall","fall","fall","rise","fall","rise","fall"]},{"vendor":"kofi","voice":{"pitch":"soaring","vowel":"oh","pace":"quick"},"calls":["fall","rise","rise","rise","rise","rise","rise","fall"]}],"answers":["rise","rise","fall","rise","rise","fall","fall","rise"]}}