/* It keeps its line while it's loading, and wraps where it would be cut off. */
.address {
  display: block;
  min-width: 10rem;
  min-height: 1lh;
  font-weight: normal;
  white-space: normal;
  overflow-wrap: anywhere;
}
