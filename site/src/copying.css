/* A long link scrolls, so that it doesn't push Done off the screen. */
textarea { max-height: 8rem; word-break: break-all }
