# Tomatoes

For what it's worth, the tomatoes survived. At the end of the day, they only want sun.
My neighbor says, "Water them in the morning."

<!-- footer -->
Thanks for reading, and tell a friend.
