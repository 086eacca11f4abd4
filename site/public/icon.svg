<svg xmlns="http://www.w3.org/2000/svg" viewBox="0 0 32 32"><rect width="32" height="32" rx="6" fill="#f8f1df"/><circle cx="9.5" cy="9.5" r="5.5" fill="#b5342a"/><circle cx="22.5" cy="9.5" r="5.5" fill="#1f66b0"/><circle cx="9.5" cy="22.5" r="5.5" fill="#2c7a3f"/><circle cx="22.5" cy="22.5" r="4.5" fill="none" stroke="#6b5f4c" stroke-width="1.5" stroke-dasharray="2.5 2.2"/></svg>
