/* A name stays on its link's line, so that the buttons don't move when it arrives. */
li { flex-wrap: nowrap; white-space: nowrap }
li > span { overflow: hidden; text-overflow: ellipsis }
