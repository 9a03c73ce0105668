#costliest :global(.wrap) { overflow-wrap: anywhere }
