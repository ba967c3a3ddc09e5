<svg xmlns="http://www.w3.org/2000/svg" viewBox="0 0 32 32"><rect width="32" height="32" rx="7" fill="#0f5c43"/><path d="M5 10h7v12H5zm15 0h7v12h-7z" fill="#e3b85c"/><path d="M9 12h14v8H9z" fill="#16191c"/></svg>
