O[у┤VЯ²ИШ÷нm1Й6─аи▌срyиЁХ√Ш╒m)