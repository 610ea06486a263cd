// Sees that a press goes to what it was aimed at, though the page may move under the pointer.
