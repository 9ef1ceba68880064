a2â8¨Øýò oÃ¾ñO
‡?£gÅ@Ïqy>ØÆºox