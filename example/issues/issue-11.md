# Rain

It rained on and on and on. My neighbor talked on and on and on.
"Water them in the morning," he said. At the end of the day, he's right.

<!-- footer -->
Thanks for reading, and tell a friend.
