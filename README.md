# agenda

Finds the tasks in a Markdown outline, and prints an agenda.
