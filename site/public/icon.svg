<svg xmlns="http://www.w3.org/2000/svg" viewBox="0 0 32 32"><rect width="32" height="32" rx="7" fill="#1560a8"/><path d="M15 5v15H6zM17 9l8 11h-8zM6 22h20l-4 5H10z" fill="#fff"/></svg>
