The full cycle is 15 turns of the crank.
  saw makes 15 turns
  head makes 5 turns, backward
  arm makes 15 turns
  sun makes 3 turns, backward

Charts at 60 turns a minute, for turns 1 to 12 of 15
  saw
    20.0 mm │ ⢠⠿⡆  ⢠⠿⡆  ⢠⠿⡆  ⢠⠿⡆  ⢠⠿⡆  ⢠⠿⡆  ⢠⠿⡆  ⢠⠿⡆  ⢠⠿⡆  ⢠⠿⡆  ⢠⠿⡆  ⢠⠿⡆
            │ ⣼ ⢧  ⣼ ⢧  ⣼ ⢧  ⣼ ⢧  ⣼ ⢧  ⣼ ⢧  ⣼ ⢧  ⣼ ⢧  ⣼ ⢧  ⣼ ⢧  ⣼ ⢧  ⣼ ⢧
            │⢀⡇ ⢸⡄⢀⡇ ⢸⡄⢀⡇ ⢸⡄⢀⡇ ⢸⡄⢀⡇ ⢸⡄⢀⡇ ⢸⡄⢀⡇ ⢸⡄⢀⡇ ⢸⡄⢀⡇ ⢸⡄⢀⡇ ⢸⡄⢀⡇ ⢸⡄⢀⡇ ⢸⡄
          0 │⡼⠁  ⢧⡼⠁  ⢧⡼⠁  ⢧⡼⠁  ⢧⡼⠁  ⢧⡼⠁  ⢧⡼⠁  ⢧⡼⠁  ⢧⡼⠁  ⢧⡼⠁  ⢧⡼⠁  ⢧⡼⠁  ⢧
  head
    14.0 mm │     ⣠⠞⠉⠳⣄          ⣠⠞⠉⠳⣄          ⣠⠞⠉⠳⣄          ⣠⠞⠉⠳⣄
            │    ⡴⠃   ⠘⢧⡀       ⡴⠃   ⠘⢧⡀       ⡴⠃   ⠘⢧⡀       ⡴⠃   ⠘⢧⡀
            │  ⢀⡾⠁     ⠈⢳⡀    ⢀⡾⠁     ⠈⢳⡀    ⢀⡾⠁     ⠈⢳⡀    ⢀⡾⠁     ⠈⢳⡀
          0 │⣀⡴⠋         ⠙⢦⣄⣀⡴⠋         ⠙⢦⣄⣀⡴⠋         ⠙⢦⣄⣀⡴⠋         ⠙⢦⣄
  arm
    14.1 mm │ ⡼⣇   ⡼⣇   ⡼⣇   ⡼⣇   ⡼⣇   ⡼⣇   ⡼⣇   ⡼⣇   ⡼⣇   ⡼⣇   ⡼⣇   ⡼⣇
            │⢠⡇⢹⡀ ⢠⡇⢹⡀ ⢠⡇⢹⡀ ⢠⡇⢹⡀ ⢠⡇⢹⡀ ⢠⡇⢹⡀ ⢠⡇⢹⡀ ⢠⡇⢹⡀ ⢠⡇⢹⡀ ⢠⡇⢹⡀ ⢠⡇⢹⡀ ⢠⡇⢹⡀
            │⣸  ⣧ ⣸  ⣧ ⣸  ⣧ ⣸  ⣧ ⣸  ⣧ ⣸  ⣧ ⣸  ⣧ ⣸  ⣧ ⣸  ⣧ ⣸  ⣧ ⣸  ⣧ ⣸  ⣧
          0 │⡇  ⠸⣆⡇  ⠸⣆⡇  ⠸⣆⡇  ⠸⣆⡇  ⠸⣆⡇  ⠸⣆⡇  ⠸⣆⡇  ⠸⣆⡇  ⠸⣆⡇  ⠸⣆⡇  ⠸⣆⡇  ⠸⣆
  sun
    16.0 mm │        ⣀⡴⠖⠋⠉⠙⠓⢦⣀                ⣀⡴⠖⠋⠉⠙⠓⢦⣀                ⣀⡴
            │      ⣠⠞⠉       ⠈⠳⣄            ⣠⠞⠉       ⠈⠳⣄            ⣠⠞⠉
            │    ⣠⠞⠁           ⠈⠳⣄⡀       ⣠⠞⠁           ⠈⠳⣄⡀       ⣠⠞⠁
          0 │⣀⣤⠴⠋⠁               ⠈⠙⠶⢤⣀⣀⣤⠴⠋⠁               ⠈⠙⠶⢤⣀⣀⣤⠴⠋⠁
  Effort at the handle
      1.4 N │⢀⣶   ⣰⢻   ⢀⣤   ⢀⣤   ⢠⣶    ⣤   ⢠⢿   ⢰⢿    ⣀   ⢀⣤   ⢠⢶   ⢀⣤
            │⡾⠸⡆  ⡏⠸⡇  ⡼⢹⡄  ⡼⢹⡄  ⡞⢸⡄  ⣼⢹⡄  ⡞⠸⡇  ⡏⠸⡆  ⣸⢻⡀  ⣼⢹⡄  ⡟⠸⡆  ⡼⢸⡄
            │⠇ ⢻⡀⡴⠃ ⢳⡀⢀⡇⠈⣧  ⡇ ⢷ ⣠⠇ ⢧  ⡇⠈⣧ ⢀⡇ ⠹⣄⡴⠃ ⢷  ⡇⠘⣇  ⡇ ⢷ ⣠⠇ ⢳ ⢀⡇ ⢧ ⢀
          0 │   ⠉⠁  ⠈⠓⠋  ⠘⠦⠟⠁ ⠈⠓⠃  ⠘⢦⡞⠁ ⠘⠧⠏   ⠉⠁  ⠈⠧⠞⠁ ⠸⣆⡞⠁ ⠈⠓⠃  ⠈⠳⠏  ⠈⠳⠏
            └┬─────────┬─────────┬─────────┬─────────┬─────────┬─────────
             turn 1    turn 3    turn 5    turn 7    turn 9    turn 11

Feet
  sun has a flat foot, 24 mm across. It travels 16.0 mm, of the 16.0 mm that's drawn.

Speeds (allowing 5 N at the handle, and jumps of 1 mm)
  Turns a minute  Hardest effort  Highest jump  Result
              30          1.37 N        0.0 mm  fine
              60          1.37 N        0.1 mm  fine

Spreading out the lifts
  At 60 turns a minute, the hardest effort is 1.37 N, at 101° into turn 2.
  Suggestion 1 brings that down to 0.96 N:
    Set saw to `rotation 204` (it's now 0).
    Set head to `rotation 188` (it's now 0).

Recommended speed: up to 60 turns a minute.
  That was tested at 30, 60. Other speeds can be worse.
