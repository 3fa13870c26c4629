label { flex-basis: 100%; }

textarea {
  min-height: 0;
  resize: none;
  word-break: break-all;
}
