<svg xmlns="http://www.w3.org/2000/svg" viewBox="0 0 32 32"><rect width="32" height="32" rx="7" fill="#2b1d35"/><path d="M0 8h32" stroke="#f3dfb8" stroke-width="1.5"/><rect x="6" y="10" width="20" height="16" rx="1" fill="#fff6e3"/><path d="M16 23c-9-5-4-11 0-7 4-4 9 2 0 7" fill="#c8385a"/><rect x="14.5" y="4" width="3" height="9" rx="1" fill="#d9a05b"/></svg>
