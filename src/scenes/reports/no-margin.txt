The full cycle is 2 turns of the crank.
  bird makes 2 turns
  cat makes 1 turn, backward

Charts at 90 turns a minute, for the whole cycle
  bird
     6.0 mm │⢳      ⢀⡤⠞⢳      ⢀⡤⠞⢳      ⢀⡤⠞⢳      ⢀⡤⠞⢳      ⢀⡤⠞⢳      ⢀⡤⠞
            │⠘⡇   ⣠⠖⠋  ⠘⡇   ⣠⠖⠋  ⠘⡇   ⣠⠖⠋  ⠘⡇   ⣠⠖⠋  ⠘⡇   ⣠⠖⠋  ⠘⡇   ⣠⠖⠋
            │ ⣇⣀⡴⠋⠁     ⣇⣀⡴⠋⠁     ⣇⣀⡴⠋⠁     ⣇⣀⡴⠋⠁     ⣇⣀⡴⠋⠁     ⣇⣀⡴⠋⠁
          0 │ ⠘         ⠘         ⠘         ⠘         ⠘         ⠘
  cat
    10.0 mm │       ⢀⣀⣠⠤⠴⠒⠚⠉⢳                     ⢀⣀⣠⠤⠴⠒⠚⠉⢳
            │⣀⣠⠤⠴⠒⠚⠉⠉       ⠈⡇            ⢀⣀⣠⠤⠴⠒⠚⠉⠉       ⠈⡇            ⢀
            │                ⢳    ⢀⣀⣠⠤⠴⠒⠚⠉⠉                ⢳    ⢀⣀⣠⠤⠴⠒⠚⠉⠉
          0 │                ⠸⠟⠒⠚⠉⠉                        ⠸⠟⠒⠚⠉⠉
  Effort at the handle
      3.8 N │                ⢸⡇                            ⢸⡇
            │ ⢸⡇        ⢸⡇   ⢸⡇   ⢸⡇        ⢸⡇        ⢸⡇   ⢸⡇   ⢸⡇
            │⡀⢸⣷⣄⣀⣀⣀⣀⣀⣀⡀⢸⣷⣄⣀⡀⢸⡇⣿⣀⡀⢸⣷⣀⣀⣀⣀⣀⣀⣀⡀⢸⣷⣄⣀⣀⣀⣀⣀⣀⡀⢸⣷⣄⣀⡀⢸⡇⣿⣀⡀⢸⣷⣀⣀⣀⣀⣀⣀⣀
          0 │⠓⠚⠛       ⠓⠚⠛ ⠈⠓⠚⠓⠋ ⠓⠚⠛⠁      ⠓⠚⠛       ⠓⠚⠛ ⠈⠓⠚⠓⠋ ⠓⠚⠛⠁
            └┬─────────────────────────────┬─────────────────────────────
             turn 1                        turn 2

Speeds (allowing 5 N at the handle, and jumps of 1 mm)
  Turns a minute  Hardest effort  Highest jump  Result
              90          3.82 N        0.0 mm  fine

Bounces at 90 turns a minute
  bird bounces 0.5 mm when it lands.
  cat bounces 0.9 mm when it lands.

Spreading out the lifts
  At 90 turns a minute, the hardest effort is 3.82 N, at 206° into turn 1.
  Left as glued: bird.
  No rotation was found that makes it noticeably easier.

Recommended speed: up to 90 turns a minute.
  That was tested at 90. Other speeds can be worse.
