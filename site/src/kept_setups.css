/* A title can be one word of 80 letters. */
.kept-setup { overflow-wrap: anywhere }
